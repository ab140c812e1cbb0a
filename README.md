# The Grinder's Round

This is a game for the terminal, about planning a round and keeping your word. You push a knife grinder's wheel around an unknown county for one year, learn how fast each household dulls its blades, and promise each a day to be back. If you end the year with £18 and ten regulars, you can lease a shop.

The game needs a window of at least 80 by 24. In a smaller one it ignores every key but Ctrl-C, which quits.

## A first sitting
Build the game, and start countryside 1. This example keeps its saves in a new folder, apart from any of your own.

    stet build
    tmp/main --seed 1 --saves tmp/example

1. Press Enter to leave the welcome. You're the @ on the map, and each capital letter is a household's door.
2. Press e to walk to Ellery the butcher. His door shows what each job would pay.
3. Press 2 to choose a lasting job. A calendar opens, on Mon 10 May 1830.
4. Press Enter to do the job and promise that day. The news says "Ellery paid 1s 5d, and will look for you by 10 May."
5. Press q and then y to quit. The game prints this line:

       Countryside 1, Mon 1 Mar 1830: earned 1s 5d. Promises: 0 kept, 0 broken, 1 open.

To carry on, start it again:

    tmp/main --saves tmp/example

The welcome says "Countryside 1 stands at Mon 1 Mar 1830, 5 pm." Press Enter, and you're back on the map.

## Playing a year
**Explore first.** The year runs from 1 March 1830 to 28 February 1831, and there are sixteen households to find. A ? on the map is a way that you haven't tried. A road is thick, a lane is thin and a footpath is dotted. Where a footpath goes south from a door, a fork or a bend, that spot is underlined, even if a grinder stands on it.

**Do a job at each door, and make a promise.** A quick job takes 2 hours and brings an edge up to 60%. A lasting one takes 7, and brings it to 100%. You're paid for the edge that you put back, and every job ends in a promise to be back by a day that you choose.

**Come back in time.** Each new customer joins the end of your round, which you can put in better order in the notebook. Hearts show what a household thinks of you. You earn them by coming on time, and lose them by coming late or leaving blades blunt. A household waits through the promised day, and then sends for your rival, Silas Rook.

**End the year with regulars.** A regular has three hearts or more, a promise that hasn't run out, and a job of yours, quick or lasting, that began no more than 70 days ago. Knocking isn't a job.

The help gives more of the rules as you play, and NOTES.md has the fine points.

| Key | What it does |
|-|-|
| Arrows | Follow a lane to its next door or fork. |
| a to p | Walk to that household's door. |
| 1, 2 | At a door, choose a quick job or a lasting one. Then pick a day with the arrows, and promise it with Enter. |
| Space, s | Walk to the next stop on your round, or skip it. |
| Tab | Open the notebook, and turn its pages, which show your round, the households and your promises. |
| Enter | Knock where you stand. |
| Esc | Leave a door, or stop walking. |
| r | Rest until morning. |
| u | Take back your last walk or rest. |
| ? | Show the help. |
| q | Quit. During the year, it asks you first. |

### Taking a step back
u puts you back on the map, with the year and your round as they were. It's free, and works in mid-walk, at a door or at its calendar, but not in the notebook. You get one step back, which is kept between sittings. A job ends it, since a promise is never dropped. So does the year's end, since the year is then in your record, unless you play with `--no-save`.

### How far to trust the notebook
The timetable is cautious, so you may arrive sooner than it says. Rook's customers refuse a quick job, and the notebook can't know when he'll reach a door. So whichever job is planned, it allows a lasting job's hours at a household that's Rook's, or whose promised day will be over when you get there. That goes only for a household's first stop on the round.

A forecast of when an edge will be blunt is a guess if it goes by hearsay for any day, which it does until you've measured seven days of that season at that door. A guess has a ?, as in "14 Jan?", or "spring?" if it reaches the year's end. Hearsay assumes the heaviest hand at average work, not the worst that can happen. Any forecast can be late, even with no ?, and by months if you measured a slack week.

## Starting and saving
| Options | What they do |
|-|-|
| None | Carry on with the unfinished year that changed last, or start a new countryside if there's none. |
| `--seed N` | Open that countryside's year, or start one. A finished year opens at its ending. |
| `--new` | Start a new countryside. |
| `--seed N --new` | Start that countryside afresh. If that gives up an unfinished year, you're warned: only Enter sets out, and q, n or Esc quits. The old year stays until time passes in the new one, and the record always stays. |
| `--saves DIR` | Keep the saves in this folder, in place of `~/.grinders-round`. It's made if it's missing as the game starts. |
| `--no-save` | Play without reading or writing any save, and with no record. It takes no option but `--seed`. |
| `--years` | List each saved countryside's year and record. It needs no terminal, and takes no option but `--saves`. |

Once any time has passed, your year is saved at each change, and a walk is saved as it ends or is stopped. Each countryside has one file, such as countryside-1.save, with its latest year and its record. The record counts the years that you've finished there, and keeps the best: one that won the shop beats one that didn't, and then the larger purse wins.

- If a save fails, you can play on, and every screen says "Not saved" until one works. The last good save stays.
- If a save has failed, or your file is deleted or damaged during play, it's written again at the next change, before q's question, and on quitting, even by Ctrl-C. An intact save isn't rewritten.
- A save that's unreadable, cut short or damaged is refused, even by `--seed N --new`, and so is a start with no options. Move the file that's named out of the folder, or put back a good copy.
- A countryside is open in one window at a time. An empty, hidden .lock file stays in the folder for that, and blocks nothing once the game has ended or been killed.
- If that file is deleted, or the folder is replaced with a copy, a second window can get in. Even then, a window leaves alone a good save that it neither opened nor wrote. It says "Not saved" until you move that file away. An exact copy of its own save counts as its own.
- Windows take turns only with each other. A save that another program puts there in the instant between a window's last look and its write is lost.

The exit code is 1 after a refusal, if `--years` finds a bad save, or if the year can't be saved on quitting. It's 2 for a wrong option.

## What's proved
`stet prove` proves the following of every action that finishes. The next section has the parts that are left to tests.

### The game's rules
- Each night takes exactly that day's work off a household's edge, until it's blunt. Nothing that either grinder does changes what work that is, or leaves an edge duller.
- The rival only ever gets a household after its promised day. Until that day is over, or if it has had no promise, nothing but its own work changes a household while you walk, rest or work at another door.
- A promise is written down with the date that you gave, and it's never dropped or given another date. The notebook's list has every promise.
- Only Rook's customers ever refuse a job. A job that's begun by the promised day marks the promise as kept, for good.
- A job gives the edge and the pay that were quoted, and one that's refused changes nothing. It pays nothing if it does no good, and something if it puts back a tenth of an edge. Walking and resting never change your purse.
- A household gains a heart only if its own work has taken a tenth off its edge since it was last ground.
- Your count of regulars is never more than the number of households to which you've made a promise in the last 70 days, and each job's promise is dated the day that the job began.
- In every countryside, each household has a door to itself, and roads and lanes lead to it from every village. Wherever you stand, your map has a way back to a village and every road and lane out of that spot, and you can walk them until the year ends.
- A forecast counts as a guess just if one of its days is in a season of which the notebook has fewer than seven days, or no work.
- The timetable counts just the quickest walks on your map and the planned jobs, except where it allows for a lasting job as described above.
- The player in src/on_time.stet never arrives later than the timetable said, or than the calendar said when he served his round's next stop, though the year may end first. His round has only doors that he has seen. He walks to each stop without resting, does the planned job or the one that the door insists on, skips a door only if it wants no job, and promises no sooner than the round is back.

### Your record and your saves
- A finished year adds just one to the record, and an unfinished one adds nothing. The best is the better of that year and the old best, so no year makes it worse. Starting afresh leaves the record as it stands.
- Each step, job and rest is written down, and a save reads back just as it was written. A good save with any one byte changed doesn't read at all. If the game accepts a saved year, that year has just the saved moves and round.
- Once time has passed, suppose that the game is asked to save, and that your moves, round or step back differ from what it remembers trying last, or q's question is up. Then either the file has the year and is synced, or the year is marked as not saved. The last save of a sitting likewise does that or fails. Until time passes, nothing is saved.
- A window never writes over a good save that it has found, unless its memory of its own saves has that one.
- The listing for `--years` only reads files.

### The keys
- The year is remembered as it stood before a rest or a walk, however far the walk gets. Until the year is in your record, taking back restores just what was remembered, and leaves no second step. With nothing to take back and no walk under way, it changes only the message.
- No key, not even u, drops a promise or changes its date, or changes the record once the year is over.
- At the warning that you're giving up a year, no key but Enter lets time pass, and not even Enter in its help or once you've quit.
- Choosing a job never opens the calendar on a day before your round is back, if you may promise that late.
- No key changes your year while the game is told that the window is under 80 by 24.

### Checked as the game runs
Three things aren't proved, but are checked each time, and the game would panic if a check failed.
- The search for a way comes from a library. On every call, it's checked that what it finds runs between the right spots, and for a route, that none is quicker or that there really is none. Those checks are proved to be enough.
- Each time that a year is carried on, it's checked that its step back has every promise.
- Indexes and ranges are checked where they're used.

## What's only tested
`stet test --scripts` runs the tests. Everything in this section rests on them alone, and so does the fact that no action panics.

### The game's rules
- Random play and whole years are compared with a plain model, which works out for itself the amounts of pay and goodwill, just who is a regular, the news of one that lapses, and what Rook does to an edge.
- Tests check the work of each trade and season, the notebook's counting of the days that it has measured, and the dates of its forecasts.
- They check the calendar's date for being back at a new customer or a call out of turn, the exact day on which it starts, and its warning of a lapse.
- They check that exploring finds every household within 100 days, that footpaths save time, the figure for "Once around", and that the rival does come for a household that was let down.
- In countrysides 1 to 100, a newcomer who explores with lasting jobs, takes each day as offered and then follows his round keeps every first promise.
- A simple player wins the shop in each of countrysides 1 to 100 except 29. Not every countryside has to be winnable.

### Your record and your saves
- Opening a save is only tested: that a good one is accepted, that Rook, the blades and the rest of the year come out the same, and that your step back and your record come back as they were, with no year counted twice. Random play and whole years are replayed and compared with the original, and a year that's quit every morning is compared with one sitting.
- Tests check that the game is asked to save before each change or question is shown, and on quitting. They also check its memory of what it last tried to save, and of time that you took back.
- No promise is lost through kills, power cuts and a full or failing disk, all of which are simulated.
- Two windows play and quit at random, while their file is deleted, damaged or put back. That tests a window's memory of its own saves, and that it saves whenever no other's good save is there. Other tests check that windows which save at the same moment take turns.
- Tests check which year a start opens, that one window has it at a time, the refusals, what `--years` prints, and that a save that's cut short is noticed.
- test/run.py plays the fullest possible year in the built program, and takes back a walk on its last day. It also checks what's saved after a real kill, a closed window, and a folder that's replaced with a copy.

### The keys and the screens
No proof is about the screens or how dates are spelled, and only those under "The keys" above are about what a key does.
- Tests that only type and read the screen follow random rounds by Space and Enter, and play whole years of random keys. They check each arrival against the dates that were shown, the purse against the pay at the door, and the notebook against the calendar.
- Tests check that the keys make the same moves as the player in src/on_time.stet, and put no door on the round that you haven't seen.
- They check which keys remember the year and take it back, and that the others leave the remembered year alone. A player who makes random wrong turnings and takes them back is compared with one who makes none.
- They check that Enter does set out from the warning, which keys quit there, and that the game is told the window's true size.
- They check that the screens mark each guess. Each step is read back from the maps of random countrysides, to see that just the steps of footpath look like one.
