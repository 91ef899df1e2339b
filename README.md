# Teaching Cranes the Way

A short game about a tradition. You train eight orphaned cranes to follow an ultralight, and lead
them south once, round the mountains and the lake of a generated map. For the next nine years they
fly alone, cutting your corners and teaching their chicks, until no bird in the flock remembers you.

    stet run --watch    # serves the page, and needs Node 22.15 or later
    stet test           # runs the tests, some of them in Chromium
    stet prove          # proves the claims

It's written in Stet, as HTML and SVG. Stet's pages are experimental, and this one has only been
tried in Chromium.

## How to play

1. **Practice** five times. A marsh with food builds trust, and dry ground builds range.
2. **Lead** the chicks to Winter Bay, picking each stop on the map or in the journal. A chick that's
   wary or hungry goes by van, and misses that stop.
3. **Restore one marsh** each spring and autumn, and watch them fly. You can keep their own stops
   from drying out, or tempt them with a marsh on a straighter way.

The **Atlas** gains a plate for each journey, and shows your stops dropping out of it. In **Flock**,
pick a bird to see the map as it remembers it. The game is saved in the browser after each move.

## The rules that it keeps

| Rule | Proved | Only tested |
|-|-|-|
| A flock plans only through places that a member remembers | Every place on the game's next plan is remembered by a living bird. The planner gives a plan whenever both homes are remembered. | That the plan is a good one, and goes by remembered food and not by the real marshes. |
| It follows its most experienced bird when memories conflict | A plan is the last route of a bird that no other outranks, reversed, with at most one stop lost and one gained. What the flock believes about a place is the word of the most experienced bird that has been there. | That the planner weighs those beliefs, that the game hands it the whole flock, and that the eldest wins a tie. |
| Chicks learn only the stops that they visit | A chick hatches knowing only the nest. A practice flight teaches only its own place. After a journey, a bird knows what it knew before and the stops on its own route, and no more. | That a bird's route leaves out the stops that it missed by riding, straying or dying. |
| Every departing crane is accounted for | A finished journey has one trip for each bird that set out, and the numbers that arrived, stayed behind and died add up to them. The next flock's size is the arrivals, plus the chicks, less the deaths from old age. | That the next flock has those very birds, and that the report names each one that was lost. |
| One marsh can be restored each season | Restoring a marsh succeeds just when the cranes are waiting to fly alone and none has been restored on that date. It makes that marsh rich, and changes the food nowhere else. | That the date moves on once for each migration, and Undo. |

Everything that's drawn is only tested, as are the forecast, saving, and that a map can be crossed.
The rules are in site/src/rules, which has no vars or views. The state is in session.stet and
notebook.stet, and the views are in map/ and panel/.

## Choices where the brief is silent

- Experience is the number of stops that a bird has made.
- A flock may land where it didn't plan to. Once a journey it can drop in on a rich marsh that it
  sees from the air, and a young bird may stray to another marsh for a night. That's how new places
  come to be remembered.
- Nobody dies on the journey that you lead, and every chick flies its last leg.
- If the leader is lost on the way, the others finish its plan.
- Cranes here breed at two and live for four to seven years, so that generations pass quickly. Real
  ones live far longer. The nesting marsh holds forty.
- A save is a map number and a list of moves, which are replayed. So a change to the rules or their
  numbers changes games that are already saved.

## Stet's parts

It uses the look, icons, tabs, dialog, toasts, tooltips, data_table and zoomable. It's always light,
like a paper map. The atlas's threads are a chart, so they aren't a data_table. It leaves out
tree_view, because routes pass through the whole flock and not down a family tree, and shortcuts,
because every move is a button that Tab reaches.
