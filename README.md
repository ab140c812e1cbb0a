# The Grinder's Round

A game for the terminal. You push a knife grinder's wheel around an unknown county for one year, learn how fast each household dulls its blades, and promise each a day to be back. A household waits through that day, and then sends for your rival, Silas Rook. End the year with £18 and ten regulars, and you can lease a shop. A regular has three hearts or more, a promise that hasn't run out, and a job of yours, quick or lasting, that began no more than 70 days ago. Knocking isn't a job.

    stet build
    tmp/main

| Options | What they do |
|-|-|
| None | Carry on with the unfinished year that changed last, or start a new countryside if there's none |
| `--seed N` | Open that countryside's year, or start one. A finished year opens at its ending |
| `--new` | Start a new countryside |
| `--seed N --new` | Start that countryside afresh. If that gives up an unfinished year, you're warned: only Enter sets out, and q, n or Esc quits. The old year stays until time passes in the new one, and the record always stays |
| `--saves DIR` | Keep the saves in this folder, in place of `~/.grinders-round`. It's made if it's missing |
| `--no-save` | Play without reading or writing any save. It takes no option but `--seed` |
| `--years` | List each saved countryside's year and record. It needs no terminal, and takes no option but `--saves` |

It needs a window of at least 80 by 24, and in a smaller one it ignores every key but Ctrl-C, which quits.

| Key | What it does |
|-|-|
| Arrows | Follow a lane to its next door or fork |
| a to p | Walk to that household's door |
| 1, 2 | At a door, do a quick job or a lasting one. Then pick a day with the arrows, and promise it with Enter |
| Space, s | Walk to the next stop on your round, or skip it |
| Tab | Open the notebook, and turn its pages: your round, the households and your promises |
| Enter, Esc | Knock where you stand. Leave a door, or stop walking |
| r | Rest until morning |
| u | Take back your last walk or rest |
| ?, q | Show the rules. Quit |

On the map, a road is thick, a lane is thin and a footpath is dotted. Where a footpath goes south from a door, a fork or a bend, that spot is underlined, even if you or Rook stand on it.

u puts you back on the map, with the year and your round as they were. It's free, and works in mid-walk, at a door or at its calendar, but not in the notebook. You get one step back, which is kept between sittings. A job ends it, since a promise is never dropped. So does the year's end, since the year is then in your record, unless you play with `--no-save`.

The notebook's timetable is cautious, so you may arrive sooner than it says. Rook's customers refuse a quick job, and the notebook can't know when he'll reach a door. So whichever job is planned, it allows a lasting job's 7 hours at a household that's Rook's, or whose promised day will be over when you get there. That goes only for a household's first stop on the round.

A forecast of when an edge will be blunt is a guess if it goes by hearsay for any day, which it does until you've measured seven days of that season at that door. A guess has a ?, as in "14 Jan?", or "spring?" if it reaches the year's end. Hearsay assumes the heaviest hand at average work, not the worst that can happen. Any forecast can be late, even with no ?, and by months if you measured a slack week.

## Saves
Once any time has passed, your year is saved at each change, and a walk as it ends or is stopped. Each countryside has one file, such as countryside-1.save, with its latest year and its record. The record counts the years that you've finished there, and keeps the best: one that won the shop beats one that didn't, and then the larger purse wins.

- A countryside is open in one window at a time. An empty, hidden .lock file stays in the folder for that, and blocks nothing once the game has ended or been killed.
- If that file is deleted, or the folder is replaced with a copy, a second window can get in. Even then, a window leaves alone a good save that it neither opened nor wrote. It says "Not saved", and saves again once you move that file away. An exact copy of its own save counts as its own. The limit is that windows take turns only with each other: a save that another program puts there in the instant between a window's last look and its write is lost.
- A save that's unreadable, cut short or damaged is refused, even by `--seed N --new`, and so is a start with no options. Move the file that's named out of the folder, or put back a good copy.
- If your save is deleted or damaged during play, it's written again at the next change, before q's question, and on quitting, even by Ctrl-C. If that fails, or another good save is there, it's a failed save. An intact save isn't rewritten.
- If a save fails, you can play on, and every screen says "Not saved" until one works. The last good save stays.

The exit code is 1 after a refusal, if `--years` finds a bad save, or if the year can't be saved on quitting. It's 2 for a wrong option.

## What's proved
The game's rules:
- Each night takes exactly that day's work off a household's edge, until it's blunt. Nothing that either grinder does changes what work that is, or leaves an edge duller.
- The rival only ever gets a household after its promised day. Until that day is over, or if it has had no promise, nothing but its own work changes a household while you walk, rest or work at another door.
- A promise is written down with the date that you gave, and it's never dropped or given another date. The notebook's list has every promise.
- Only Rook's customers ever refuse a job. A job that's begun by the promised day marks the promise as kept, for good.
- A job gives the edge and the pay that were quoted, and one that's refused changes nothing. It pays nothing if it does no good, and something if it puts back a tenth of an edge. Walking and resting never change your purse. The amount of a quote is only tested.
- A household gains a heart only if its own work has taken a tenth off its edge since it was last ground.
- Your count of regulars is never more than the number of households to which you've made a promise in the last 70 days, and each job's promise is dated the day that the job began. Just who counts is only tested.
- In every countryside, each household has a door to itself, and roads and lanes lead to it from every village. Wherever you stand, your map has a way back to a village and every road and lane out of that spot, and you can walk them until the year ends.
- A forecast counts as a guess just if one of its days is in a season of which the notebook has fewer than seven days, or no work. That the screens mark it, the counting of those days, and its date are only tested.
- The timetable counts just the quickest walks on your map and the planned jobs, except for the 7 hours that are described above.
- If you follow your round, you never arrive later than the timetable or the calendar said, though the year may end first. Following it means that you walk to each stop without resting, do the planned job or the one that the door insists on, skip a door only if it wants no job, and promise no sooner than the round is back.

Your record and your saves:
- A finished year adds just one to the record, and an unfinished one adds nothing. The best is the better of that year and the old best, so no year makes it worse. Starting afresh leaves the record as it stands.
- Each step, job and rest is written down, and a save reads back just as it was written. A good save with any one byte changed doesn't read at all. If the game accepts a saved year, that year has just the saved moves and round.
- Once time has passed, when the game is asked to save a change to your moves, round or step back, or is asked to save while q's question is up, either the file has the year and is synced, or the year is marked as not saved. The last save of a sitting likewise does that or fails. That the game is asked before each change or question is shown, and on quitting, is only tested. So is its memory of what it last tried to save, and of time that you took back.
- A window never writes over a good save that it has found, unless its memory of its own saves has that one. That memory is only tested. So is that two windows which save at the same moment take turns.
- The listing for `--years` only reads files.

The keys:
- The year is remembered as it stood before a rest or a walk, however far the walk gets. Until the year is in your record, taking back restores just what was remembered, and leaves no second step. With nothing to take back and no walk under way, it changes only the message. Which keys do those things, and that other keys leave the remembered year alone, are only tested.
- No key, not even u, drops a promise or changes its date, or changes the record once the year is over. That a saved step back has every promise is checked each time that a year is carried on.
- At the warning that you're giving up a year, no key but Enter lets time pass, and not even Enter in its help or once you've quit. Until time passes, nothing is saved. That Enter does set out, and which keys quit, are only tested.
- Choosing a job never opens the calendar on a day before your round is back, if you may promise that late.
- No key changes your year while the game is told that the window is under 80 by 24. That it's told the true size is only tested.

Where the proofs stop:
- None is about the screens, or about what `--years` prints. Only those under "The keys" are about what a key does.
- Opening a save is only tested: that a good one is accepted, that Rook, the blades and the rest of the year come out the same, and that your step back and your record come back as they were, with no year counted twice.
- The proof on following your round is about a player in src/on_time.stet, whose round has only doors that he has seen. That the keys make the same moves as he does, and put no other door on the round, is only tested.
- The calendar's date for being back is proved only at your round's next stop. For a new customer or a call out of turn, it's only tested.
- The proofs are about actions that finish. That no action panics is only tested, and indexes and ranges are checked as the game runs.
- The search for a way comes from a library, and isn't proved. So it's checked on every call that what it finds runs between the right spots, and for a route, that none is quicker or that there really is none. Those checks are proved to be enough. If one failed, the game would panic.

## What's only tested
- The keys and the screens, and how dates are spelled. Tests that only type and read the screen follow random rounds by Space and Enter, and play whole years of random keys. They check each arrival against the dates that were shown, the purse against the pay at the door, and the notebook against the calendar.
- The amounts of pay and goodwill, who is a regular, the news of one that lapses, and what Rook does to an edge. Random play and whole years are compared with a plain model, which works them out for itself.
- The calendar's warning of a lapse, and the exact day on which it starts. In countrysides 1 to 100, a newcomer who explores with lasting jobs, takes each day as offered and then follows his round keeps every first promise.
- That stopping and carrying on changes nothing. Random play and whole years are replayed and compared with the original, and a year that's quit every morning is compared with one sitting.
- That the keys give the same year after u, and that u goes back to the same place after carrying on. A player who makes random wrong turnings and takes them back is compared with one who makes none.
- That no promise is lost, through kills, power cuts and a full or failing disk, all simulated.
- That a window saves whenever no other's good save is there. Two windows play and quit at random, while their file is deleted, damaged or put back.
- Which year a start opens, one window at a time, the refusals, and that a save that's cut short is noticed.
- The work of each trade and season, and the notebook's forecasts.
- That just the steps of footpath look like one. Each step is read back from the maps of random countrysides.
- That exploring finds every household within 100 days, that footpaths save time, and the figure for "Once around".
- That the rival does come for a household that was let down.
- That the shop can be won. A simple player wins it in each of countrysides 1 to 100 except 29. Not every countryside has to be winnable.

test/run.py also plays the fullest possible year in the built program, takes back a walk on its last day, and checks what's saved after a real kill, a closed window, and a folder that's replaced with a copy.
