# Reviews

## 2027-01-08, at 8431fe5
No new bug was found. The known fault in README.md is still there, and is the first gap below.

### What was tried
These used cuelist.hpp and a release build, from callers that aren't committed.
- 60,000 random plots, full of ties, recalls, live parts, travel times and parked lamps. Their 6 million
  stages matched a newly written desk that ticks each millisecond and pauses before each GO. That desk
  makes no turns, so it judged a head that can turn only once settled, and prepared for no cue.
- On those plots: both reports against the stage, their order, the other lamps when one is parked, and
  760,000 early GOs, several to a show. Snaps apart, no intensity or moving head jumped. Still, dark
  heads did, including when the GO fell on the very millisecond that the lamp would have lit.
- The edges of levels, times and cue numbers, empty plots, `parse_cue`, the refusals' words, the demo
  and README.md's examples.
- 2,000 lamps with 1,000 cues, 200,000 lamps, and a million cues, with tied starts, cancelled delays and
  widely spaced numbers. No call took much over a second.
- Compiling, asking and freeing on different threads, and 3,000 refused plots. Memory stayed level.

### Gaps for the owner to decide
README.md or NOTES.md names each of these. In the first three, the lamp's home is at pan 0, and its
travel time is 3000 ms.
1. **The known jump at an early GO can also hide a lit swivel.** Cue 1 snaps the lamp to full after a
   5000 ms delay. Cue 2 is manual, and snaps it to 0. Cue 3 follows 100 ms later, snaps it to full, and
   pans to 65535 in 4000 ms. Press cue 2's GO at 3000 ms. Pan should still be 0, but it jumps to 65535.
   The lamp lights 100 ms later, when a real head would have 2900 ms to go. It isn't flagged, and the
   new show's `lit_swivels()` is empty. Should this now be mended?
2. **A head that's too slow for its cue isn't flagged.** Cue 1 snaps the dark lamp's pan to 65535. Cue 2
   follows 100 ms later, and snaps it to full. The audience would see most of that swing, but there's no
   flag, and both reports are empty, since a change "takes its written time, however slow the head".
   Should the flags use the travel time?
3. **Parking above 0 changes what the head does,** though the ticket has it go on "as it does now". In
   the ticket's case 6, parked at 30000, pan is 0 at 3000 ms into cue 2, and 10922 and flagged at
   1000 ms into cue 3. Released, it's 21845 and 43690. This is the open question in NOTES.md.
4. **There's no GO while a follow-on is waiting.** If cue 1.5 follows 60 s after cue 1 starts, a GO for
   cue 2 at 3 s needs `after_start(-57000)`, which is refused as out of range. The operator has to wait
   57 s, or jump. Should a GO start or skip the follow-on?
5. **A caller that bypasses cuelist.hpp can end its own process.** A trigger with a `kind` of 9, passed
   straight to cuelist.h, aborts it.
