# Notes

## Open questions
- The spec doesn't mention saving, so the game touches no files and a year is played in one sitting.
  Should it be possible to put a year aside and come back to it?
- The spec says that a household turns to the rival "only afterward", but not how soon. Here the
  rival has to walk to the door, so a grinder who is late can still get there first.

## Rules that must always hold
1. Blades dull by the work that their owners do, and by nothing else, wherever I am.
2. A household waits for me through the whole of the promised day. The rival never gets it sooner.
3. My notebook keeps every promise with its exact date. None is changed or dropped.
4. If I come back and do a job by the promised day, the promise is marked as kept.
5. My work never leaves blades duller, and I'm paid what I was quoted at the door.
6. Every household can be reached, and my notebook's arrival dates are true if I follow my round.
