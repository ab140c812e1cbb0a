# Notes

## Rules that must always hold
1. Blades dull by the work that their owners do, and by nothing else, wherever I am.
2. A household waits for me through the whole of the promised day, and the rival never gets it sooner. If I do a job there by then, the promise is marked as kept.
3. My notebook keeps every promise with its exact date. None is changed or dropped.
4. My work never leaves blades duller, and I'm paid what I was quoted at the door.
5. Every household can be reached.
6. If I follow my round without resting, doing the planned job or the one that the door insists on, and promising no sooner than the round is back, I never arrive later than my notebook said. While none of my stops is Rook's or would be reached late, it counts just the walks and the planned jobs.
7. The calendar never starts on a day before the one on which it says that my round is back, if I'm allowed to promise that late.
8. A forecast that rests on hearsay is always marked as a guess.
9. Hearts can't be had by calling more often. Each takes a tenth of an edge of the owners' own work.
10. No household counts as a regular more than 70 days after my last job there began.
11. No key changes my year while the window is too small to show it.
12. The same moves give the same year, Rook, news and notebook included. Stopping and carrying on changes nothing, and nor does a walk or a rest that I've taken back.
13. Unless I'm told "Not saved" or play with `--no-save`, no promise that I've seen made is lost, however the program is stopped, until I start that countryside afresh. When q says that my year is saved, it is.
14. A finished year is counted exactly once, and my best never gets worse.
15. A countryside is open in one window at a time, so long as its lock file is left alone. Even if it isn't, no window writes over a good save that it neither opened nor wrote.
16. Neither a refusal nor `--years` changes any save.

## Other rules
These are the ones that neither SPEC.md nor README.md gives.

### Time and the countryside
- A day has 10 hours, and a step or a job can run overnight. The year is judged on the morning of 1 March.
- A step takes 2 hours on a road or a footpath, and 3 on a lane. The wheel can't leave the ways.
- The seed decides the map, who follows which trade, how heavy each household's hand is, and the rain.
- Nobody works on Sundays, and reapers, shepherds and woodmen don't work in the rain. The grinder always can.

### Promises, pay and hearts
- A promise is for a day after the job ends, up to a year ahead. Any earlier job keeps it, and the new promise takes its place. A knock doesn't.
- Pay is 70% of the trade's price plus 15% for each heart, half as much again in the trade's rush, and a quarter more for being on time. It goes by the hearts before the job, and is rounded down to a penny.
- On time means the promised day or the 3 before it. That earns a heart, if the blades have lost at least a tenth of an edge since the last job and haven't been used blunt. The tip needs no wear.
- Households start with 2 hearts of 5. Coming late costs 2. If a customer has had to work with blunt blades since the last job, that costs 1, or 2 if any such day fell in the rush, however many days it was.
- A household that knows a footpath shows it at 3 hearts.
- A regular that lapses keeps its hearts. The news tells of the lapse once, on its morning and after that morning's other news. If the promise runs out on the same morning, it tells only of that.

### The rival
- He has to walk to the door, so a grinder who is late can still get there first.
- He ignores households that have had no promise. He's an hour slower on each step, uses no footpaths, does only quick jobs, and goes back to his customers only when they're blunt.
- His customer has no hearts. It's won back, with 1, by a lasting job once its edge is down to 30%.

### The notebook and the calendar
- The notebook learns only at a household's door, even in passing. A pace that's only hearsay has a ? too.
- Serving the round's next stop moves the round on, and makes that job the stop's planned one. A call out of turn doesn't change it.
- The round's arrivals and days to spare, the sidebar's "!" and the calendar's dates all come from the one timetable. Its caution changes no stop's planned job, and "Once around" counts only the planned jobs.
- The calendar starts on the day after the round would be back, or 28 days ahead if it gives no such day. For a household that has had no promise, it starts at least 70 days ahead. It never starts more than a year ahead.
- The calendar warns of a lapse if the job will leave 3 hearts or more, and they'd lapse by the chosen day or the year's end, whichever is first. That day can still be promised.
- The promises' page numbers one day's promises in the alphabet's order of their households, and not by the hour.

### Keys
- A key that's pressed during a walk finishes the walk first, except Escape, which stops it, and u. In a window that's too small, the walk goes on.
- u takes back a walk that's under way, even before its first step, or if it would have ended the year. A walk that Escape stops before its first step took no time, so u reaches the walk or rest before it.
- With no step back, as in a save from before there was a u, it says "There's nothing to take back."
- Any key leaves the welcome, and only q quits there. At the warning about giving up a year, ? shows the help, and any key goes back from there to the warning.
- Ctrl-C quits without asking. Once any time has passed, quitting prints the countryside's number and the year's earnings and promises so far. Until then, q says that there's nothing to save.

### Saves
- Each change to the year or the round is saved before it's shown. Ctrl-C or a closed window stops a walk, and saves it.
- Time has passed in a year that's carried on, even at its welcome or its ending, and time that's taken back has passed too. So a year that's back at its first hour is saved and listed, and one that I gave up for it stays given up.
- An unfinished year carries on at the map, so a job whose promise wasn't made wasn't done.
- `--saves` alone counts as a start with no options. Opening a year or reading its notebook doesn't make it the one that changed last, and nor does copying its file, or writing it again once it's lost. A change counts as later than all that was saved before its sitting began, even if the clock has been put back.
- A new countryside has no save, not even a bad one, and isn't open in another window.
- A save is also bad if it's under another countryside's name, or isn't a plain file. A name such as countryside-01.save is just another file.
- A window's own saves are the one that it opened, even to give it up, and every one that it has written since. So it writes over an older one of those that's put back. It also writes over a bad save, unless that can't be read or isn't a plain file, when it's "Not saved".
- A folder can't be used if it can't be listed, or an empty file can't be made in it. `--years` only has to list it, and takes a missing one as empty. If every save is bad, it doesn't say "No years yet."
- If the folder is deleted during play, it's "Not saved" until there's a folder there again.
- "Not saved" is in the top bar, where it takes the room of the shop's two targets, and on the screen of a window that's too small.
- A failed save on quitting exits with 1 even after Ctrl-C or a signal.
