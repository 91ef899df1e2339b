# Reviews

Each review is of the commit that it names, and README.md says what holds today. To load one of their saves
now, use a browser profile that hasn't played, since a later save comes before `cranes` in localStorage.

## 2027-01-08, of 8b3c3e5

Two small bugs, both in what the journal tells the player. No panic or miscounted crane was found.

**Tried on the rules:** all 9,999 maps, and 3,000 random games (46,832 journeys, 19,332 calls), checking the
roll call, what each bird learned, landings in storms, and each forecast against what happened.

**Tried on the built page, in Chromium:** a whole game with a reload each season; double clicks, double taps
and a held Enter on the restorations, calls and Undos; dragging the map; two tabs, a frozen tab and Back;
full storage; saves that are cut short, of another edition, or have impossible moves; odd map numbers; and
windows from 320 to 1920 px wide.

To see a case, put its moves in place of `MOVES`, store this under `cranes` in localStorage, and reload.

    {"edition":3,"seed":17,"moves":[{"fly_to":2},{"fly_to":2},{"fly_to":2},{"fly_to":3},{"fly_to":3},{"fly_to":2},{"fly_to":26},{"fly_to":8},{"fly_to":4},{"fly_to":6},{"fly_to":16},{"fly_to":17},{"fly_to":13},{"fly_to":20},{"fly_to":11},{"fly_to":19},{"fly_to":15},{"fly_to":1},MOVES]}

### Bugs

1. **A chick starves on a leg that it has the energy for, with no warning before and no reason after.**
   - Input: `"migrate",{"restore":13},"migrate","migrate",{"call":11},"migrate","migrate",{"restore":17}`.
     It's the autumn of year 4, and the journal forecasts no hunger. Watch them fly south.
   - Right answer: Quill leaves Teal Fen with 360 km of energy for the flock's 360 km leg to Gallows Slough,
     and README.md says that a bird never starves on a leg that it has the energy for. So Quill survives that
     leg, or else, if it left the flock for a longer one, the report says that it strayed, as it does of others.
   - What it did: "Quill died of hunger after leaving Teal Fen", and no bird is said to have strayed.
     A bird starved or gave up like this on 79 of the 46,832 journeys, one with 185 km left for a 131 km leg.

2. **The journal says that the storm keeps them from a called stop, and then that they'll land there.**
   - Input: `{"restore":30},"migrate","migrate","migrate","migrate","migrate","migrate","migrate",{"call":19},"migrate","migrate","migrate","migrate",{"call":17},{"restore":17}`.
     It's the autumn of year 7, and you've called them to Sorrel Flats and restored it.
   - Right answer: the journal says that they'll stop there. README.md keeps "the storm is in the way" for
     a stop that they'll skip, and they don't skip this one.
   - What it did: "Dash leads, and means to go back to Sorrel Flats, but the storm is in the way. They'll
     spot Sorrel Flats from the air, and drop in." This came up on 4 of the 19,332 calls.

### For the owner to decide

Each of these follows README.md, but could hurt a player.

- **"They'll go round it" can end in the storm, unwarned,** if the one bird that knows the way round is lost.
  With `{"restore":17},"migrate",{"restore":8},"migrate",{"restore":2},"migrate",{"restore":16},"migrate","migrate","migrate",{"restore":2},"migrate",{"call":4}`,
  they'll go "by Salt Slough, which Bram remembers". A bobcat takes Bram, and 12 of the 29 die in the storm.
  The journal doesn't say beforehand that only Bram knows it. Birds died in a storm unwarned on 41 journeys.
- **Spring's "They know a way round it" isn't a promise.** It turned into "They know no way round" by autumn
  in 116 of 5,380 such springs. See `"migrate","migrate","migrate","migrate",{"restore":35},"migrate",{"call":19},"migrate",{"restore":32},{"call":11}`,
  and fly north.
- **A call to a stop that they'll skip can still cost them their way round.** With
  `"migrate","migrate","migrate","migrate","migrate","migrate","migrate","migrate",{"call":19},"migrate",{"call":17},"migrate","migrate",{"call":13}`,
  they skip Copper Pools and fly through the storm. After Undo they go round, by places that they remember
  either way. The journal warns of the storm, but says that they "know no way round", and not that the call did it.
- **A forgotten stop isn't offered for a call,** though the ticket offers every stop that's been cut. With
  `"migrate",{"restore":2},"migrate","migrate","migrate","migrate","migrate",{"restore":15},"migrate",{"call":20},"migrate"`,
  the list lacks Pilgrim Oak, Thistle Oak and Sedge Pools, and only the guide says why. SPEC.md supports this.
- **Two tabs that move in the same instant lose one of the moves.** With a script that restored in one tab as
  it called in the other, one was lost in 12 tries of 12, with both tabs then agreeing. A person is unlikely to manage it.

## 2027-01-08, second review, of 102c1f8

Two bugs that a player would feel, and two small ones. No panic or miscounted crane was found. The code
hasn't changed since the review above, so its bugs still stand. `MOVES` goes in the save that's given there.

**Tried on the rules:** 2,600 games (44,408 journeys, 7,308 storms), looking at the atlas's routes, the hopes,
the report's lines, flocks that die out, and the gaps that README.md names in a way round a storm.

**Tried on the built page, in Chromium only:** where the map is during a flight, in 12 windows; a killed
browser, and one that blocks storage; Enter and Space, twice, and a held Enter, on the flights and on starting over;
double clicks on the New flock dialog; taps on a phone's large names; sorting the flock; dark mode, high contrast and large
text; and a led journey of 28 stops. With the processor slowed four times, a late flight began in 0.3 s.

### Bugs

1. **If the browser is killed, the latest journeys are lost, and the page doesn't say so.**
   - Input: the save above with no `MOVES`, and no comma before them. Restart the browser. Fly and skip six journeys,
     about 5 s apart, to the spring of year 5. Wait 10 s, kill Chromium's processes, and open the page again.
   - Right answer: the spring of year 5, or a notice. README.md says that the game is saved after each move,
     and that it "comes back as it was left, or the page says why it can't". The only loss it names is by two tabs.
   - What it did: it opened in the autumn of year 2, five journeys back, with no notice, in two tries of two.
     Closing the browser normally lost nothing. `stet doc PAGES.saving` puts such a loss at up to a minute of saves.

2. **On a short or sideways phone, "Watch them fly" shows none of the flight.**
   - Input: `"migrate","migrate","migrate"`, in a window of 375 × 553 or 844 × 340. Scroll down to
     "Watch them fly south", and tap it.
   - Right answer: the birds are in view. Watching them is what SPEC.md and the button offer, and a flight
     can't be played again. At 390 × 664, all 13 are in view throughout.
   - What it did: the map stayed above the window, and no bird was on screen at any time in the 8 s flight.
     The player has to know to scroll back up. It's the same at 853 × 533, which is a 1280 × 800 window zoomed
     to 150%. At 768 × 954, in the spring of year 5, the birds flew off the top about halfway.

3. **In high contrast, the atlas's "Stops, journey by journey" is blank.**
   - Input: any game with a journey, with `forced-colors: active`, as Windows' contrast themes set. I emulated
     it, with a dark scheme. Open the Atlas.
   - Right answer: each place has its thread, which is how the atlas shows your stops dropping out.
   - What it did: it listed the places, all in one color, with nothing beside them.

4. **While you lead, a chick's profile overstates how far it can fly.**
   - Input: the first 11 moves of the save above, which end at Lark Mere. Open Flock.
   - Right answer: 400 km. That's the most that any chick can hold on this journey, and the journal's Energy is full at 400.
   - What it did: "Can fly 456 km on a full stomach", of Ada. By the last leg it says 504 km.

### For the owner to decide

- **"They know no way round" is often said of a flock that remembers an easy one.** README.md names this gap. With
  `{"restore":17},"migrate",{"restore":19},"migrate",{"restore":13},{"call":6},"migrate",{"restore":4},"migrate",{"restore":16},"migrate",{"restore":2},"migrate",{"restore":19},{"call":11},"migrate",{"restore":16}`,
  they fly 1,586 km through the storm, which kills 11 of the 29. They remember Elk Flats, Salt Slough and Rush Bog,
  which make a clear way of 956 km. Of 1,388 such warnings, 1,199 had some clear way by remembered places, and 240 had one
  with no leg over a chick's 360 km. The guide doesn't say that a way round has to rejoin their plan just past the storm.
- **A way round can cost as many birds as the storm would.** README.md says that it's taken however long it is. With
  `{"restore":19},"migrate",{"restore":17},"migrate",{"restore":22},"migrate",{"restore":30},"migrate",{"restore":16},"migrate",{"restore":15},"migrate",{"restore":35},{"call":4},"migrate",{"restore":4},"migrate",{"restore":30},"migrate",{"restore":24},"migrate",{"restore":35},{"call":6},"migrate",{"restore":27}`,
  it turns 1,305 km into 1,919, and 13 of the 40 starve. The journal does forecast hunger. Over a third of the flock
  starved or gave up on 955 of 5,901 journeys that went round, though some of those would have gone hungry anyway.
- **Pressing Enter twice on "New flock" erases the game,** and the page offers no way back. The dialog opens with
  a map number filled in, so a second press 150 ms later accepts it unread. "Raise another flock" does the same to a
  finished atlas. A held Enter doesn't.
