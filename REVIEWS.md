# Reviews

## 7 January 2027, at 681b41b
One bug, which needs something outside the game to touch the folder of saves. None was found in the game's rules or in u.

"At Finch's" means `--seed 1` with an empty folder of saves, and then Enter, e, 2, Enter, f, 2, Enter. That's 3 Mar, with 3s 2d and two promises.

### Bug: a promise is lost without warning if the folder is replaced during play
- Input: at Finch's with `--saves saves`, leave the game open. Replace the folder with an exact copy, as restoring it or moving it to another disk would: `mv saves old; cp -a old saves`. In a second window, start with `--saves saves`, and press Enter, e, 2, Enter, q, y. `--years` gives "earned 3s 3d. Promises: 1 kept, 0 broken, 2 open." Now press r in the first window.
- Right answer: the second window is refused (rule 16 in NOTES.md). Failing that, its promise isn't lost unless I'm told "Not saved" (rule 14).
- What it did: both windows played, and the first wrote over the second's year. `--years` gives "earned 3s 2d. Promises: 0 kept, 0 broken, 2 open." There was no warning. Deleting just `.countryside-1.lock` does the same.

### For the owner to decide
Each of these was seen, and could hurt a player. NOTES.md gives the first three as rules.
1. One r too many on the last day can't be taken back. With Ellery promised for 28 Feb and me at his door that morning, r ends the year with the promise broken, and puts it in the record. u says "There's nothing to take back." With `--no-save`, u takes back the last rest.
2. A job can't be taken back, even one that I never saw offered. At Finch's, e, Enter, Enter in quick succession finishes the walk, does a 7-hour job for 1d, and replaces Ellery's 10 May with 6 Mar. u then has nothing to take back.
3. u doesn't bring back a year that I gave up. After `--seed 1 --new`, even n at the warning sets out. One arrow and an immediate u say "Back to Mon 1 Mar 1830, 8 am.", but the old year is gone for good.
4. q says "Your year is saved." even if the file has gone since. At Finch's, I deleted countryside-1.save and quit. The exit was 0, and `--years` said "No years yet." A file that's damaged during play is likewise left damaged, if nothing changes before I quit.
5. With Caps Lock on, E still walks to Ellery, but U does nothing and says nothing.
6. A save that's a link to a good file is refused, as NOTES.md says. But the reason given is "it's a pipe, a socket or a device that can't be used here."

### What was tried
All but the last were in the built program, on a pseudo-terminal.
- u twice, in mid-walk, after Esc, at a calendar, after a change to the round, in the notebook, on the welcome, the help and the question about quitting, in a small window, and at the year's first and last hours.
- Ten months of random keys in each of countrysides 1 to 17, beside a player who also took back about 170 wrong turnings, and was killed and carried on every dozen moves. Their maps and notebooks always matched.
- SIGHUP, SIGINT, SIGTERM and SIGKILL in mid-walk, and then u in the next sitting.
- A save cut short at every length, a folder that went missing during play, folders reached through links or with odd names, and `--years` piped into the game.
- The least and the greatest seed, a round of 1,000 stops, and u on the last day of a year of 1,819 jobs.
- Every countryside from 0 to 99,999, through a caller that wasn't committed. Each is made without a panic, and its fullest map names all four villages.

### What's called proved
README.md said a little more than the claims do, and now names these gaps:
- The claim on taking back leaves out a finished year that has a record.
- A replay that refused every save would meet its claim.
- No claim says that opening a save hands its record to the game, so "never gets worse" isn't proved from one sitting to the next.
- The claim on saving trusts the game's own note of what it last tried to save, and of time that was taken back. No claim covers keeping those notes.

## 7 January 2027, a second review, at f70517e
This one looked where the first didn't: the notebook's forecasts, odd keys and terminals, and the options. It found one small bug. The first review's bug is still there.

### Bug: a forecast from hearsay can have no ?, and doesn't assume the worst
- Input: `--seed 53 --no-save`. Press Enter, r 248 times, and left. At Ellery's door, press Esc and left. That's my first sight of Ives, on 6 Nov. Press 2, down seven times and Enter, to promise 5 Mar. Rest until 9 Feb, and knock.
- Right answer: the forecast is marked as a guess, and the blades last at least that long. NOTES.md says that until the notebook has 7 days of a season, "it goes by hearsay, marks the figure with a ?, and assumes the worst".
- What it did: the door and the households page said "spring", with no ?. The calendar said "The edge should see the year out.", just as it does for a measured pace. The scythes were blunt on 8 Feb, and a job on the 9th would cost a heart.
- With one r fewer, the guess is marked, but is still too late. For that promise the calendar says "They might be blunt as soon as 28 Feb.", and they're blunt on 8 Feb. The door gave "114-238 days?", and they lasted 95.

### For the owner to decide
1. One slack week is enough for a forecast to lose its ?, and it can then be months out. NOTES.md gives the 7 days as a rule. In countryside 1, press Enter, left, Esc, left, down and Esc, letting each walk end, and rest at Oakley's door until 31 May. For a lasting job, the calendar says "The edge should hold until 16 Oct." He's blunt on 17 June, in his rush, which costs both his hearts. For a simple player in countrysides 1 to 100, 687 of 7,293 unmarked dates for a lasting job were a week or more too late. The worst was 116 days.
2. A mouse wheel may walk further than u can take back. Many terminals send a full-screen program three arrows for each notch, and the game doesn't ask them not to. I had no such terminal, so I sent the arrows myself. In countryside 1, after Enter, e, 2, Enter, three ups walked from 1 Mar to 3 Mar, and u went back only to 2 Mar.

### What was tried
All but the last were in the built program, on a pseudo-terminal.
- Pasted text, function keys, Alt and Ctrl keys, mouse and focus reports, bytes that aren't UTF-8, and keys that follow q, y or Ctrl-C. Alt-r and Alt with an arrow act as Esc and then that key. The keypad's Enter knocks, and the rest change nothing.
- Ctrl-Z in mid-walk under a shell, a second window while it's suspended, and then `fg` and u.
- Windows from 1 by 1 to 1,000 by 500, one that gives no size, no TERM, and input or output that isn't a terminal.
- Odd spellings of `--seed` and `--saves`, and a HOME that's unset, empty, relative or missing.
- A folder of saves inside another, files with names like a save's or not in UTF-8, and a folder, pipe or link in place of the hidden files. A limit of 0 on a file's size gives "Not saved" and exit 1.
- 150 finished years in one folder, nearly all of rests. `--years` and a start with no options each take under half a second.
- The forecast for a lasting job at each stop of a simple player's round in countrysides 1 to 100, against the real work, through a caller that wasn't committed.
