# Teaching Cranes the Way

This is a short game about how a tradition is passed down and worn smooth. You train eight orphaned cranes to
follow an ultralight, and lead them south once, round the mountains and the lake of a generated map. For the
next nine years they fly alone, cutting your corners and teaching their chicks, until no bird remembers you.

## How to run it

The game is a web page, written in Stet as HTML and SVG. You need Stet, and Node 22.15 or later. Run this, and
open the address that it prints.

    stet run --watch

## How to play

1. **Practice five times.** A flight to a marsh with food builds trust, and one to dry ground builds range.
2. **Lead the chicks to Winter Bay.** Pick each stop on the map or in the journal. A chick that's wary or
   hungry goes by van, and misses that stop.
3. **Watch them fly alone** each spring and autumn. Their **plan** is the list of stops that they mean to
   make. The leader retraces its last journey with one change at most, and the journal tells you which.
4. **Restore one marsh** before they go. You can keep their own stops from drying out, or tempt them with a
   marsh on a straighter way. Their **course** is the plan, with any such marsh that they'll drop in on.
5. **Call them back** to one of your old stops, if you like, to feed them or to show it to their chicks.

Storms blow in three autumns, and each is foretold in spring, so you have time to show them a way round. The
game ends with the tenth autumn, and the journal lists six hopes to aim for by then.

The **Atlas** gains a plate for each journey, and shows your stops dropping out of it. In **Flock**, you can
pick a bird to see the map as it remembers it. The game is saved in the browser after each move.

### An example on map 17

Your first game opens on this map.

1. Practice at Hollow Fen three times, and at Cinder Mill twice.
2. Lead them by Hollow Fen, Crow Oak, Bittern Fen, Moon Mere, Pilgrim Oak, Lark Mere, Sorrel Flats, Copper
   Pools, Teal Fen, Thistle Oak, Sedge Pools and Gallows Slough to Winter Bay.
3. It's now the spring of year 2, and the journal says "Ada leads, and means to retrace its last journey."
   Restore Sorrel Flats, which is dry, and watch them fly north. All eight arrive.
4. In autumn it says "Ada leads, and means to cut the corner at Pilgrim Oak." Watch them fly south.
5. Open the Atlas. It says "They flew 1,719 km, 110 km less than you, and kept 11 of your 12 stops."

## The rules, and which are proved

Each rule is given once. Those under **Proved** hold after any moves on any map, within
[the limits of the proofs](#where-the-proofs-stop). Those under **Only tested** have tests, but no proof.

### Seasons and restorations

**Proved**
- Each spring and autumn has exactly one journey. The game ends just when the nineteenth is over or the last
  bird has gone.
- You can restore a marsh just when the cranes are waiting to fly alone and you haven't restored one that
  season. Each new season starts with its restoration unspent.
- A restoration makes that marsh rich, and no other food changes until a journey ends. It doesn't change the
  plan, though it may change the course.
- Undo removes this season's restoration, or its call, from the saved moves. It leaves every other move, so it
  never takes back a flight.

**Only tested**
- The weather changes the marshes between journeys.
- A restoration and a call each have their own Undo until the flock flies. It gives the game as it would have
  been, so you can restore or call again.

### A flock plans only through places that a member remembers, behind its most experienced bird

**Proved**
- A flock on its own always has a plan, until the game ends, and a living bird remembers every place on it.
- The leader is the most experienced bird of the living flock, and the eldest of equals. Experience is the
  number of stops that a bird has made, counting both ends of each journey.
- Before any storm is considered, the plan is the leader's last route, reversed, with at most one stop lost
  and one gained, and the rest in order.
- What the flock believes about a place is the word of the most experienced bird that has been there.
- The course has at most one unplanned stop, which is a rich marsh.

**Only tested**
- The flock picks its route by its beliefs, and never by the real marshes. Its plans are good ones, and cut
  corners. The journal reports the sharpest disagreement.
- The unplanned marsh is in sight from the air and is news to the flock, and they do drop in when they fly
  its leg. That and straying are how new places come to be remembered.

### Chicks learn only the stops that they visit

**Proved**
- A chick hatches knowing only the nest. A practice flight teaches just its own place, and a journey just the
  stops on that bird's own route. It remembers the food that was really at each, and no other memory changes.
- Nobody dies on the journey that you lead. A chick that's too hungry or balks learns nothing of that stop,
  unless it's the last, which they all fly to.
- A bird strays only if it's a chick or a yearling, isn't the leader, and no storm is blowing. It learns
  another marsh in place of that night's stop, and never one on the course, even one that was left out.
- A bird that gives up or starves learns nothing of where it was going.

**Only tested**
- Where the ultralight can fly, how often a chick balks or strays, and how much energy a bird has left.
- A stop that every chick missed is still one of yours in the atlas. It isn't counted as taught, or as
  forgotten, unless they know it from a practice flight.

### When birds are lost on the way

Before each leg of a journey without you, only the birds that are still traveling count. A stray is one of
them, even if it's the last bird. One that has died or stayed behind isn't.

**Proved**
- They keep the course's order, head for the next planned place that one of them remembers, and leave out any
  stops before it. A leg that has begun is finished.
- They drop in on the unplanned marsh only from the leg that passes it, and they look for no other.
- They go on only while one of them remembers the home that they're bound for, and a bird is stranded or dies
  lost only if it had never been there. It stays behind if it's really at a marsh with food, and otherwise dies.

**Only tested**
- Hunger and straying follow a leg's real length.
- They're counted again before they leave the unplanned marsh, so they may leave out the stop that they were
  flying to when they saw it. If they never pass that marsh, the report doesn't mention it.
- The report names each stop that was left out, with the lost birds that knew it, or says that no bird that
  was left knew the way. Leaving out a stop with the rest isn't straying, or missing it.

### Every departing crane is accounted for

**Proved**
- A finished journey has one trip for each bird that set out, and the numbers that arrived, stayed behind and
  died add up to them.
- The next flock is the very birds that arrived, with their memories unchanged, less those that died of old
  age that winter, and plus that summer's chicks. No two birds share an id, and none that has left comes back.
- A bird stays behind only at a marsh that has food, and falls to a bobcat only on dry ground.
- Whenever one gives up or starves, its trip records the place that it was making for, which it hadn't the
  energy to reach. That's the flock's next stop or, for a stray, a marsh off the course. A stray's leg may be
  longer than the flock's, so a young bird can starve when no hunger was forecast.
- The route that's recorded for a journey without you is one that a bird really flew.

**Only tested**
- That route is of the bird that got furthest, and of those the one that strayed least. The flight, the atlas
  and the hopes all follow it.
- The report names each bird that was lost, and every stray and no other. One that dies or gives up while
  straying is said to have strayed "toward" that marsh, and the atlas has no stop there. One that's lost on
  the flock's own leg, or on its way back to the flock, didn't stray on that leg.
- Which birds breed, if any. Cranes here breed at two and live for four to seven years, so that generations
  pass quickly. Real ones live far longer. The nesting marsh holds forty.

### Calls

**Proved**
- You can call just when the cranes are waiting to fly alone, you haven't called that season, and the stop is
  one of yours that isn't on the leader's last route. A living bird has to remember it.
- A call takes the place of the season's one change. Before any storm is considered, the plan is the leader's
  last route, reversed, with your stop at the earliest position that adds the fewest km.
- You can call before or after restoring. A call changes neither the land, the restorations nor the storm.
- A call lasts for one journey. Afterwards they plan for themselves, and may keep the stop or cut it again.

**Only tested**
- The km that a stop adds, which the claim shares with the code, are the whole km that the game shows for each
  leg, so ties are by those.
- The stops that are recorded as yours are the ones that you led them to. The journal has a folded list of
  those that you can call, in the order that you flew them. With none, there's no list.
- A click on the map restores a marsh, and never calls them to it.
- A stop that a storm will make them skip can still be called, and that spends the call until it's undone. The
  leader then "means to go back to it, but the storm is in the way".

### Storms

A storm is a circle of radius 200 km. A place or a leg **touches** it if it comes within 200 km of the center,
or exactly that. If a plan touches it, the flock keeps the part up to the start of the first leg that touches,
and the part from the end of the last. A **way round** joins those parts through at most two places that a
member remembers and that are in neither part, so that no leg touches. No other clear way counts.

**Proved**
- There's a storm just in years 5, 7 and 9. It's foretold as that spring begins, never moves, and blows only
  on the autumn journey.
- The flock first plans as in any season, or as it's called, and a plan that's clear of the storm stands.
  Otherwise, if they know a way round, they take one, however long it is and on top of the season's change.
- If they know none, they drop just the stops that touch the storm, and fly through. The two places that are
  worked out for the journal are then the ends of the parts that a way round would have to join.
- No bird makes a stop that touches the storm, and the legs to and from an unplanned marsh are clear.
- A bird dies of the storm only on a leg that touches it. A clear plan doesn't promise a safe flight, since
  the rest can fly into the storm if the birds that know the way round are lost.

**Only tested**
- The storm is centered where that spring's plan, before any call, first reaches the east-west line midway
  between the homes. The homes are never in it, and it changes no marsh's food.
- The geometry that says what touches it, which the claims share with the code.
- They take the easiest way round, by their beliefs, and of equals one with the fewest stops. It may have no
  stops, or may bring back the one that the season's change cut. A plan through the storm keeps its order.
- A bird that sets off on a leg that touches the storm has one chance in three of dying in it, before hunger
  is tried. The report names those that do. A stop that was dropped for the storm isn't forgotten or missed.
- Next spring the leader starts from the route that it really flew, so a way round outlives its storm.
- In spring, the journal gives the way round from the plan as it stands, or says that your call keeps it
  clear. That isn't a promise, since a call or a lost bird can cost them their way round.
- In autumn, the journal gives the real way round and who remembers it, what's left of the season's change,
  and the stops that they'll skip, including one that you called. It warns you just if their course touches
  the storm, so there's no warning if dropping stops or being tempted aside takes them clear.
- Whenever the journal says that they know no way round, it names the two places that one would have to join,
  in the order of the autumn's flight. The guide says that they leave and rejoin their plan only at those.
- A marsh in the storm can be restored, and its offer says where it is. In spring the offer also says what it
  would do for that journey. In autumn it comes after the others that would make no difference.
- The map, and each bird's own, shows the storm from the foretelling until the journey ends. The atlas shows
  only the storm of the journey that's open, and the map at the game's end shows none.
- The sixth hope is met if all that set out in the autumn of year 9 arrive.

### Saved games

**Only tested**
- A game comes back as it was left, or the page says why it can't. With no save, it opens on map 17.
- A save is a map number, a list of moves, and the edition of the rules that made it. One from before there
  were editions counts as the first, and today's is the third. A move that can't be played is passed over,
  since two tabs can each save one at once.
- A save from another edition isn't replayed. The page says that it was saved under different rules, and
  offers a new flock on the same map. If a save can't be read, the page says that, and offers map 17. Either
  stays untouched until you accept, even if another tab wrote it while you were playing.
- The save is in Stet's storage area `:unsent`. A game that the page once saved in `:local`, which is `cranes`
  in localStorage, opens for as long as there's none in `:unsent`.
- A move that's two seconds old survives a killed browser, though the page may show an earlier point in the
  game for a moment as it opens.
- If storage is full or blocked, the page says that it couldn't save, and you can play on unsaved.

These can still be lost, and the page can't tell you:

- The last two seconds of moves before the browser is killed, and more if the device crashes or loses power.
- A move that's made after a kill, in the moment before the latest game has come back.
- One of two moves that two tabs make within a few milliseconds, since a browser has no lock on its storage.
- Moves in a tab that's still running the page that saved in `:local`, once this page has saved. Reload it.
- The whole game, if the browser clears the site's data, as it does when a private window closes.

### The page

**Only tested**
- Everything that's drawn or written, the forecast, the hopes, and that every map can be crossed.
- Each button makes the right move, once for each click or double click.
- The dialog for a new flock opens with the focus on Cancel, so Enter and Space alone never erase a game. To
  start over, click "Hatch the eggs", or type a map number and press Enter.
- The key under the map lists the lines and areas that are drawn just now. On a phone, the names on the route
  are written large until you zoom in, and any small names in their way are hidden.
- In any window of at least 320 px each way, the flying birds and Skip stay in view until they land, unless
  you scroll or have zoomed the map. In a narrow window the map floats over the journal for any flight, even
  one behind the ultralight. Its zoom buttons fade, and on a small map they're hidden unless you've zoomed in.

### Where the proofs stop

Most of the claims are on `Game` or `Game.play`. What's said of balking, of what a hungry bird learns, and of
the place that it set off for is proved of `fly_or_ride` and `fly_leg`, which fly one leg. It's only tested
that no other code puts a bird in the van or ends its trip. The two places that a way round would have to join
are proved of `reroute`, and it's only tested that the journal names those.

The proofs don't say that the page can't hang or panic. Indexes and sums are checked as it runs, and whole
games are played at random to try them.

## Known limits

- In high contrast, the atlas's "Stops, journey by journey" is blank.
- While you lead, a chick's profile overstates how far it can fly.
- The journal can say that the storm is in the way of a called stop, and then that they'll drop in there.
- Stet's pages are experimental, and this one has only been tried in Chromium.

## Working on it

    stet test           # runs the tests, some of them in Chromium
    stet test --scripts # also kills a real Chromium two seconds after a move, to see that the game comes back
    stet prove          # proves the claims

| In site/src | What's there |
|-|-|
| rules/ | The rules and their claims, with no vars or views |
| saves, session, playback, pointer, notebook | The state: storage, moves, a flight, what's pointed at, and what's open |
| story, omens, refusals | The sentences that tell what happened, what will, and why a click did nothing |
| map/, panel/ | The views |
| rules/lettered, rules/staging | The country, flocks and dice for tests of storms, calls and lost birds |
| helpers, map_17, controls | What the page tests share. A new control that changes a game needs a row in controls |
| readback/ | Tests that follow whole games, and work out the page's figures, names and routes for themselves. They don't check the scenery or the styles |

rules/edition.tests plays 450 whole games without calls and 50 with them, and fails if they stop playing out
as they did. Then raise `edition` in game.stet, and add its fingerprints to that file. A change that alters
none of those games would get past it.

Of Stet's parts, it uses the look, icons, tabs, dialog, toasts, tooltips, data_table and zoomable. It's always
light, like a paper map. The atlas's threads are a chart, so they aren't a data_table. It leaves out tree_view,
because routes pass through the whole flock and not down a family tree, and shortcuts, because every move is a
button that Tab reaches.
