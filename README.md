# Teaching Cranes the Way

A short game about a tradition. You train eight orphaned cranes to follow an ultralight, and lead
them south once, round the mountains and the lake of a generated map. For the next nine years they
fly alone, cutting your corners and teaching their chicks, until no bird in the flock remembers you.

    stet run --watch    # serves the page, and needs Node 22.15 or later
    stet test           # runs the tests, some of them in Chromium
    stet test --scripts # also kills a real Chromium, to see that the game comes back
    stet prove          # proves the claims

It's written in Stet, as HTML and SVG. Stet's pages are experimental, and this one has only been
tried in Chromium.

## How to play

1. **Practice** five times. A marsh with food builds trust, and dry ground builds range.
2. **Lead** the chicks to Winter Bay, picking each stop on the map or in the journal. A chick that's
   wary or hungry goes by van, and misses that stop.
3. **Restore one marsh** each spring and autumn, and watch them fly. You can keep their own stops
   from drying out, or tempt them with a marsh on a straighter way.
4. **Call them back** to one of your old stops, if you like, to feed them or to show it to their chicks.

The **Atlas** gains a plate for each journey, and shows your stops dropping out of it. In **Flock**,
pick a bird to see the map as it remembers it. The game is saved in the browser after each move.

The key under the map lists the lines and areas that are drawn just now. On a phone, the names on the
route are written large until you zoom in, and any small names in their way are hidden.

In any window of at least 320 px each way, the flying birds and Skip stay in view until they land, unless
you scroll or have zoomed the map. In a narrow window the map floats over the journal for that long, as it
does for a flight behind the ultralight. Its zoom buttons fade, and on a small map they're hidden unless
you've zoomed in.

### Calls

Before each journey without you, the journal has a folded list of the stops of the journey that you led
that aren't on the leader's last route, in the order that you flew them. With none, there's no list.

- **A stop that no living bird remembers isn't offered,** since a flock plans only through places that
  a member remembers.
- A call takes the place of the season's one change. The plan is the leader's last route, reversed, with
  your stop put in where it adds the fewest km, and at the earliest of equal positions.
- You have one call a season, before or after restoring a marsh. Each has its own Undo until they fly.
  A click on the map restores a marsh, and never calls them to it.
- A storm stays where it was foretold. In its spring, the journal gives the way round from the new plan,
  or says that this keeps clear. In its autumn they go round or through as with any plan, and the
  journal says so if they'll skip your stop.
- A call lasts for one journey. Afterwards they may keep the stop, or cut it again.

### When birds are lost on the way

Before each leg of a journey without you, only the birds that are still traveling count. A stray is
one of them, and a bird that has died or stayed behind isn't.

- They head for the next place on the plan that one of them remembers, and leave out any stops before
  it. Hunger and straying follow that leg's real length. A leg that has begun is finished.
- They drop in on the rich marsh that they were to spot only if they still fly the leg that passes it,
  and they look for no other.
- If none of them remembers the home that they're bound for, they go no further. Each stays behind if
  it's at a marsh with food, and otherwise dies there, lost.
- The report names each stop that was left out, with the lost birds that knew it, or says that no bird
  that was left knew the way. The flight, the atlas and the hopes follow the way that was really flown.
  Leaving out a stop with the rest isn't straying, or missing it.
- A bird that dies or gives up while straying is named among the strays, as straying "toward" the marsh
  that it was making for. It learns nothing of that marsh, and the atlas has no stop there. One that's lost
  on the flock's own leg, or on its way back to the flock, didn't stray on that leg.

### Storms

A storm blows during the autumn journeys of years 5, 7 and 9, and is foretold when that year's spring
begins. It's a circle of radius 200 km, centered where that spring's plan, before any call, first
reaches the east-west line midway between the homes. It never moves, and changes no marsh's food. A place
or a leg touches it if it comes within 200 km of the center, or exactly that.

- The flock first plans as in any season. If a leg touches the storm, it keeps that plan up to the start
  of the first such leg, and from the end of the last. A **way round** joins those parts through at most
  two places that a member remembers and that are in neither part, so that no leg touches. It takes the
  easiest, by its beliefs, on top of the season's one change.
- With no way round, it drops the stops that touch the storm, and flies through. Whenever the journal
  says that they know none, it names the two places that one would have to join, in the order of the
  autumn's flight. The guide says that they leave and rejoin their plan only at those.
- A way round is taken however long it is. Spring's isn't a promise, and a call or a lost bird can cost them one.
- A bird that sets off on a leg that touches the storm has one chance in three of dying in it, before
  hunger is tried. The rules for lost birds still apply, even if they take the rest into the storm.
- No bird strays on a storm's journey, and a rich marsh tempts them only if the legs to and from it are
  both clear. A marsh in the storm can still be restored, and its offer says where it is.
- The map shows the storm from the foretelling until the journey ends, and so does that journey in the
  atlas. In spring, the journal gives the way round that they'd take from that spring's plan. In autumn
  it gives the real one and who remembers it, and warns you if their course touches the storm.
- The report names those that died in the storm. A stop that was dropped for it isn't forgotten or missed.
- Next spring the leader starts from the route that it really flew, so a detour outlives its storm.
- The sixth hope is met if all that set out in the autumn of year 9 arrive.

### Saved games

A save is a map number and a list of moves, and says which edition of the rules made it. Saves from
before there were editions count as the first, and storms came with the third. Calls didn't need a new
one, since a game without them plays out as it did.

- A save from another edition isn't replayed. The page says that it was saved under different rules,
  and offers a new flock on the same map.
- If a save can't be read, the page says that, and offers a new flock.
- Either stays in the browser, untouched, until you accept, even if another tab wrote it while you were
  playing. With no save at all, the game opens on map 17.
- The dialog for a new flock opens with the focus on Cancel, so Enter and Space alone never erase a game.
  Click "Hatch the eggs", or type a map number and press Enter.
- A move that's two seconds old survives a killed browser. The page may then show an earlier point in the
  game for a moment as it opens.
- The save is in Stet's storage area `:unsent`. A game that the page once saved in `:local`, which is
  `cranes` in localStorage, opens for as long as there's none in `:unsent`.

These can still be lost, and the page can't tell you:

- The last two seconds of moves before the browser is killed, and more if the device itself crashes or loses power.
- A move that's made after a kill, in the moment before the latest game has come back.
- One of two moves that two tabs make within a few milliseconds, since a browser has no lock on its storage.
- Moves in a tab that's still running the page that saved in `:local`, once this page has saved. Reload that tab.
- The whole game, if the browser clears the site's data, as it does when a private window closes.

If storage is full or blocked, the page says that it couldn't save, and you can play on unsaved.

## The rules that it keeps

The rules are in site/src/rules, which has no vars or views. The state is in session.stet and
notebook.stet, and the views are in map/ and panel/. Most of what follows is claimed on `Game` or
`Game.play`, so it holds after any moves on any map.

The **plan** is the list of stops that the flock means to make. Their **course** is that plan, with any
marsh that they'll spot from the air and drop in on. If birds are lost, they may fly only part of it.

### A flock plans only through places that a member remembers

**Proved.** Every place on the game's next plan is remembered by a living bird. A flock on its own
always has a plan, until the game ends. Its course has at most one unplanned stop, which is a rich
marsh. A bird strays from the others only if it's a chick or a yearling, isn't the leader, and no storm
is blowing.

On the way, only the birds that are still traveling count. They go on only while one of them remembers
the home that they're bound for, and they head for a planned stop just when one of them remembers it.
They keep the course's order, and make the unplanned stop only from the leg that passes it. A bird is
stranded, or dies lost, only if it had never been to that home.

**Only tested.** That the plan is a good one, or ever cuts a corner. That the unplanned marsh is in
sight and is news to the flock, and that they do drop in when they fly its leg. That hunger and
straying follow a leg's real length.

### It follows its most experienced bird when memories conflict

**Proved.** The leader is the most experienced bird of the whole living flock, and the eldest of
equals. Before any storm is considered, the plan is that bird's last route, reversed, with at most one
stop lost and one gained, and the rest in order. What the flock believes about a place is the word of
the most experienced bird that has been there.

**Only tested.** That the flock picks its route by those beliefs, and never by the real marshes, and
that the journal reports the sharpest disagreement.

### Chicks learn only the stops that they visit

**Proved.** A chick hatches knowing only the nest. A practice flight teaches just its own place, and
a journey just the stops on that bird's own route. It remembers the food that was really at each,
and its other memories don't change. A chick that's too hungry or balks learns nothing of that stop,
unless it's the last, which they all fly to. A stray learns another marsh in place of that night's
stop. A bird that gives up or starves learns nothing of where it was going.

**Only tested.** Where the ultralight can fly, how often a chick balks or strays, and how much energy
a bird has left.

### Every departing crane is accounted for

**Proved.** A finished journey has one trip for each bird that set out, and the numbers that arrived,
stayed behind and died add up to them. The next flock is the very birds that arrived, with their
memories unchanged, less those that died of old age that winter, and plus that summer's chicks. No two
birds share an id, and none that has left comes back. The route that's recorded for a journey without you
is one that a bird really flew.

A bird stays behind only at a marsh that has food, dies lost only where it couldn't stay, and falls to
a bobcat only on dry ground. Whenever one gives up or starves, its trip records the place that it was making
for, which it hadn't the energy to reach. That's the flock's next stop or, for a stray, a marsh off the course.
A stray's leg may be longer than the flock's, so a young bird can starve when no hunger was forecast.

**Only tested.** That the report names each bird that was lost, each stop that was left out, and every stray
and no other. That the atlas draws the route of the bird that got furthest, and which birds breed, if any.

### No crane lands in a storm, and a flock that knows a way round never plans to fly through

**Proved.** There's a storm just in years 5, 7 and 9. It stays where it was foretold, and blows only on
the autumn journey. On that journey, no bird makes a stop that touches it. A bird dies of it only on a
leg that touches it, and the legs to and from an unplanned marsh are clear.

A plan that's clear of the storm stands. Otherwise, if they know a way round, no leg of the plan touches
the storm, and the plan is the two parts that are kept, with at most two places between them. If they
know none, it lacks just the stops that touch the storm, and the two places that are worked out for the
journal are the ends of the parts that a way round would have to join.

"A way round" means only the kind under [Storms](#storms), so they may fly through though they remember
some other clear way. And a clear plan doesn't promise a safe flight. If the birds that know the way
round are lost, the rest can fly into the storm.

**Only tested.** Where the storm is centered, that the homes are never in it, and the geometry that says
whether a place or a leg touches it, which the claims share with the code. That the way round is the
easiest, and that a plan through the storm keeps its stops in order. That the storm takes one in three,
before hunger, and all that the journal, the offers and the report say of it. That the same moves play
out as they did in edition 2 until the autumn of year 5.

### One marsh can be restored each season

**Proved.** Restoring a marsh succeeds just when the cranes are waiting to fly alone and none has
been restored on that date. It makes that marsh rich, and no other food changes until a journey ends.
Each spring and autumn has exactly one journey, and each new season starts with its restoration
unspent. The game ends just when the nineteenth journey is over or the last bird has gone.

**Only tested.** The weather between journeys.

### There's one call a season at most, and it never costs the restoration

**Proved.** A call succeeds just when the cranes are waiting to fly alone, none has been made that season,
and the stop is one of yours that isn't on the leader's last route and that a living bird remembers. Before
any storm is considered, the plan is then that route, reversed, with your stop at the earliest position
that adds the fewest km. A call changes neither the land, the restorations nor the storm. A restoration
doesn't change the plan, though it may change the course. Each new season starts with no call. All that's
proved above of plans and storms holds after a call.

**Only tested.** The km that a stop adds to a leg, which the claim shares with the code. That the stops
recorded as yours are the ones that you led them to, and the order of the list. That a game with no calls
plays out as it did before there were any.

### Undo takes back a call or a restoration, and never a flight

**Proved.** Undo removes this season's call, or its restoration, from the list of saved moves. It leaves
every other move.

**Only tested.** That replaying the shorter list gives the game as it would have been, so that you can
call or restore again.

### A saved game comes back as it was left, or the page says why it can't

**Only tested.** All of it. site/src/rules/edition.tests plays 450 whole games without calls and 50 with
them, and fails if they stop playing out as they did. Then raise `edition` in game.stet, and add its
fingerprints to that file. A change that alters none of those games would get past it.

test/killed_browser.mjs kills Chromium two seconds after a move. [Saved games](#saved-games) lists what can
still be lost.

### Where the proofs stop

What's said above about balking, and about what a hungry bird learns, is proved of the functions that fly
one leg, `fly_or_ride` and `fly_leg`. So is that the place recorded for a hungry bird is the one that it set off
for. That no other code puts a bird in the van or ends its trip is only tested. The two places that a way round
would have to join are proved of `reroute`, and it's only tested that the journal names those.

The proofs don't say that the page can't hang or panic. Indexes and sums are checked as it runs, and
whole games are played at random to try them.

It's only tested that each button makes the right move, once for each click or double click. So is
everything that's drawn or written on the page, and so are the forecast, the hopes, that a map can be
crossed, that a flight stays in view, and that Enter and Space erase nothing.

The tests in site/src/readback follow whole games, and compare the page's figures, names
and routes with answers that they work out for themselves. They don't check the scenery or the styles.

## Choices where the brief is silent

- Experience is the number of stops that a bird has made, counting both ends of each journey.
- A flock may land where it didn't plan to. Once a journey it can drop in on a rich marsh that it
  sees from the air, and a young bird may stray to another marsh for a night. That's how new places
  come to be remembered.
- The birds are counted again before they leave an unplanned marsh, so they may leave out the stop that
  they were flying to when they saw it. If they never pass that marsh, the report doesn't mention it.
- A stray counts as being with the flock, even if it's the last bird, and never takes refuge at a place
  on the course, even one that was left out. If they can't go on, its fate depends on where it really is.
- The new flock that's offered for an unreadable save is on map 17. In a save that can be read, a move
  that can't be played is passed over, since two tabs can each save one at once.
- Of equally easy ways round a storm, they take one with the fewest stops. A way round may have none,
  or may bring back the stop that the season's change cut. The journal tells only what's left of that
  change, and names the stops that they'll skip.
- A flock with no way round may still end up clear of the storm, by dropping its stops or by being
  tempted aside. The warning goes by the course that they'll really set, so then there's none.
- In spring, the offer for a marsh in the coming storm also says what it would do for that spring's
  journey. In autumn, such marshes are offered after the others that would make no difference.
- A stop that a storm will make them skip can still be called, and that spends the call until it's undone.
  The leader then "means to go back to it, but the storm is in the way". A stop that they keep is reached
  by the usual rule for a way round, however long that makes the journey.
- The km that a called stop adds are the whole km that the game shows for each leg, so ties are by those.
- A bird's own map shows this year's storm too. The atlas shows only the storm of the journey that's
  open, and the map at the game's end shows none.
- Nobody dies on the journey that you lead, and every chick flies its last leg.
- A stop that every chick missed is still one of yours in the atlas, but it isn't counted as taught,
  or as forgotten, unless they know it from a practice flight.
- The atlas records a journey by the bird that got furthest, and of those the one that strayed least.
- Cranes here breed at two and live for four to seven years, so that generations pass quickly. Real
  ones live far longer. The nesting marsh holds forty.

## Stet's parts

It uses the look, icons, tabs, dialog, toasts, tooltips, data_table and zoomable. It's always light,
like a paper map. The atlas's threads are a chart, so they aren't a data_table. It leaves out
tree_view, because routes pass through the whole flock and not down a family tree, and shortcuts,
because every move is a button that Tab reaches.

## Known limits

- In high contrast, the atlas's "Stops, journey by journey" is blank.
- While you lead, a chick's profile overstates how far it can fly.
- The journal can say that the storm is in the way of a called stop, and then that they'll drop in there.
