# Reviews

## 2027-01-08, of 8b3c3e5

Two small bugs, both in what the journal tells the player. No panic or miscounted crane was found.

**Tried on the rules:** all 9,999 maps, and 3,000 random games (46,832 journeys, 19,332 calls), checking the
roll call, what each bird learned, landings in storms, and each forecast against what happened.

**Tried on the built page, in Chromium:** a whole game with a reload each season; double clicks, double taps
and a held Enter on the restorations, calls and Undos; dragging the map; two tabs, a frozen tab and Back;
full storage; saves that are cut short, of another edition, or have impossible moves; odd map numbers; and
windows from 320 to 1920 px wide.

To see a case, put its moves in place of `MOVES`, store this under `cranes` in localStorage, and reload.

    {"edition":3,"seed":17,"moves":[{"fly_to":2},{"fly_to":2},{"fly_to":2},{"fly_to":3},{"fly_to":3},{"fly_to":2},{"fly_to":26},{"fly_to":8},{"fly_to":4},{"fly_to":6},{"fly_to":16},{"fly_to":17},{"fly_to":13},{"fly_to":20},{"fly_to":11},{"fly_to":19},{"fly_to":15},{"fly_to":1},MOVES]}

### Bugs

1. **A chick starves on a leg that it has the energy for, with no warning before and no reason after.**
   - Input: `"migrate",{"restore":13},"migrate","migrate",{"call":11},"migrate","migrate",{"restore":17}`.
     It's the autumn of year 4, and the journal forecasts no hunger. Watch them fly south.
   - Right answer: Quill leaves Teal Fen with 360 km of energy for the flock's 360 km leg to Gallows Slough,
     and README.md says that a bird never starves on a leg that it has the energy for. So Quill survives that
     leg, or else, if it left the flock for a longer one, the report says that it strayed, as it does of others.
   - What it did: "Quill died of hunger after leaving Teal Fen", and no bird is said to have strayed.
     A bird starved or gave up like this on 79 of the 46,832 journeys, one with 185 km left for a 131 km leg.

2. **The journal says that the storm keeps them from a called stop, and then that they'll land there.**
   - Input: `{"restore":30},"migrate","migrate","migrate","migrate","migrate","migrate","migrate",{"call":19},"migrate","migrate","migrate","migrate",{"call":17},{"restore":17}`.
     It's the autumn of year 7, and you've called them to Sorrel Flats and restored it.
   - Right answer: the journal says that they'll stop there. README.md keeps "the storm is in the way" for
     a stop that they'll skip, and they don't skip this one.
   - What it did: "Dash leads, and means to go back to Sorrel Flats, but the storm is in the way. They'll
     spot Sorrel Flats from the air, and drop in." This came up on 4 of the 19,332 calls.

### For the owner to decide

Each of these follows README.md, but could hurt a player.

- **"They'll go round it" can end in the storm, unwarned,** if the one bird that knows the way round is lost.
  With `{"restore":17},"migrate",{"restore":8},"migrate",{"restore":2},"migrate",{"restore":16},"migrate","migrate","migrate",{"restore":2},"migrate",{"call":4}`,
  they'll go "by Salt Slough, which Bram remembers". A bobcat takes Bram, and 12 of the 29 die in the storm.
  The journal doesn't say beforehand that only Bram knows it. Birds died in a storm unwarned on 41 journeys.
- **Spring's "They know a way round it" isn't a promise.** It turned into "They know no way round" by autumn
  in 116 of 5,380 such springs. See `"migrate","migrate","migrate","migrate",{"restore":35},"migrate",{"call":19},"migrate",{"restore":32},{"call":11}`,
  and fly north.
- **A call to a stop that they'll skip can still cost them their way round.** With
  `"migrate","migrate","migrate","migrate","migrate","migrate","migrate","migrate",{"call":19},"migrate",{"call":17},"migrate","migrate",{"call":13}`,
  they skip Copper Pools and fly through the storm. After Undo they go round, by places that they remember
  either way. The journal warns of the storm, but says that they "know no way round", and not that the call did it.
- **A forgotten stop isn't offered for a call,** though the ticket offers every stop that's been cut. With
  `"migrate",{"restore":2},"migrate","migrate","migrate","migrate","migrate",{"restore":15},"migrate",{"call":20},"migrate"`,
  the list lacks Pilgrim Oak, Thistle Oak and Sedge Pools, and only the guide says why. SPEC.md supports this.
- **Two tabs that move in the same instant lose one of the moves.** With a script that restored in one tab as
  it called in the other, one was lost in 12 tries of 12, with both tabs then agreeing. A person is unlikely to manage it.
