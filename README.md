# The Grinder's Round

A game for the terminal. You push a knife grinder's wheel around an unknown county for one year, learn how fast each household dulls its blades, and promise each a day to be back. A household waits through that day, and then sends for your rival, Silas Rook. End the year with £18 and ten regulars, and you can lease a shop.

    stet build
    tmp/main             # a new countryside
    tmp/main --seed 1    # the same one again

It needs a window of at least 80 by 24. A year isn't saved, so play it in one sitting.

| Key | What it does |
|-|-|
| Arrows | Follow a lane to its next door or fork |
| a to p | Walk to that household's door |
| 1, 2 | At a door, do a quick job or a lasting one. Then pick a day with the arrows, and promise it with Enter |
| Space, s | Walk to the next stop on your round, or skip it |
| Tab | Open the notebook, and turn its pages: your round, the households and your promises |
| Enter, Esc | Knock where you stand. Leave a door, or stop walking |
| r | Rest until morning |
| ?, q | Show the rules. Quit |

The notebook's timetable is cautious, so you may arrive sooner than it says. Rook's customers refuse a quick job, and the notebook can't know when he'll reach a door. So whichever job is planned, it allows a lasting job's 7 hours at a household that's Rook's, or whose promised day will be over when you get there. That goes only for a household's first stop on the round.

## What's proved
- Each night takes exactly that day's work off a household's edge, until it's blunt. Nothing that either grinder does changes what work that is, or leaves an edge duller on any day.
- The rival only ever gets a household after its promised day. Until that day is over, or if it has had no promise, no walking, resting or work at another door changes a household at all.
- A promise is written down with the date that you gave, and it's never dropped or given another date. The notebook's list has every promise.
- A job that's begun by the promised day marks the promise as kept, for good.
- A job gives the edge and the pay that were quoted, and one that's refused changes nothing. Walking and resting never change your purse.

These are about actions that finish. That none of them panics is only tested, and indexes and ranges are checked as the game runs.

## What's only tested
- The keys and the screens, including that the date on the calendar is the one that's promised, and how dates are spelled.
- The amounts of pay and goodwill, the work of each trade and season, and the notebook's forecasts.
- That every household can be found, that routes are the quickest, and that footpaths save time.
- The timetable, and that following your round never brings you later than it said, so long as you do the planned job or the one that the door insists on, promise no sooner than the round is back, and don't rest.
- That the rival does come for a household that was let down.
- That the shop can be won. A simple player wins it in each of countrysides 1 to 100. A few others may be too hard (see NOTES.md).

Random play is also compared with a plain model of blades and promises, and test/run.py plays the fullest possible year in the built program.
