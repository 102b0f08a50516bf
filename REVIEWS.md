# Reviews

The owner has since decided all eight gaps below. The first of each review is mended, and README.md now
explains a GO while a follow-on is waiting. The other five stay as they're built and documented.

## 2027-01-08, at 8431fe5
No new bug was found. The known fault in README.md is still there, and is the first gap below.

### What was tried
These used cuelist.hpp and a release build, from callers that aren't committed.
- 60,000 random plots, full of ties, recalls, live parts, travel times and parked lamps. Their 6 million
  stages matched a newly written desk that ticks each millisecond and pauses before each GO. That desk
  makes no turns, so it judged a head that can turn only once settled, and prepared for no cue.
- On those plots: both reports against the stage, their order, the other lamps when one is parked, and
  760,000 early GOs, several to a show. Snaps apart, no intensity or moving head jumped. Still, dark
  heads did, including when the GO fell on the very millisecond that the lamp would have lit.
- The edges of levels, times and cue numbers, empty plots, `parse_cue`, the refusals' words, the demo
  and README.md's examples.
- 2,000 lamps with 1,000 cues, 200,000 lamps, and a million cues, with tied starts, cancelled delays and
  widely spaced numbers. No call took much over a second.
- Compiling, asking and freeing on different threads, and 3,000 refused plots. Memory stayed level.

### Gaps for the owner to decide
README.md or NOTES.md names each of these. In the first three, the lamp's home is at pan 0, and its
travel time is 3000 ms.
1. **The known jump at an early GO can also hide a lit swivel.** Cue 1 snaps the lamp to full after a
   5000 ms delay. Cue 2 is manual, and snaps it to 0. Cue 3 follows 100 ms later, snaps it to full, and
   pans to 65535 in 4000 ms. Press cue 2's GO at 3000 ms. Pan should still be 0, but it jumps to 65535.
   The lamp lights 100 ms later, when a real head would have 2900 ms to go. It isn't flagged, and the
   new show's `lit_swivels()` is empty. Should this now be mended?
2. **A head that's too slow for its cue isn't flagged.** Cue 1 snaps the dark lamp's pan to 65535. Cue 2
   follows 100 ms later, and snaps it to full. The audience would see most of that swing, but there's no
   flag, and both reports are empty, since a change "takes its written time, however slow the head".
   Should the flags use the travel time?
3. **Parking above 0 changes what the head does,** though the ticket has it go on "as it does now". In
   the ticket's case 6, parked at 30000, pan is 0 at 3000 ms into cue 2, and 10922 and flagged at
   1000 ms into cue 3. Released, it's 21845 and 43690. This is the open question in NOTES.md.
4. **There's no GO while a follow-on is waiting.** If cue 1.5 follows 60 s after cue 1 starts, a GO for
   cue 2 at 3 s needs `after_start(-57000)`, which is refused as out of range. The operator has to wait
   57 s, or jump. Should a GO start or skip the follow-on?
5. **A caller that bypasses cuelist.hpp can end its own process.** A trigger with a `kind` of 9, passed
   straight to cuelist.h, aborts it.

## 2027-01-08, at 00ba828
No new bug was found. The five gaps above still stand, since no code has changed. There are three more
below.

### What was tried
This looked where the review above didn't, with a release build and callers that aren't committed.
- **Turns in flight.** A newly written desk makes turns by the rules in NOTES.md, and pauses before each
  GO. On 200,000 random plots of up to 40 cues, it matched `timings()`, `turns()` and every field of 42
  million stages. Those plots wanted 120,000 whole turns, 30,000 that were cut short, and 100,000 that
  weren't made.
- **Going back to the original show.** A million plots were played with 1.7 million early GOs. Once
  settled, the recompiled show always had the original's levels, so a caller can change back to it.
- **The reach of the known fault.** 11.7 million more early GOs were searched for a head that jumps, and
  examples of each kind were shrunk. No head jumped if it was moving, or lit a millisecond earlier.
- **Other large shapes.** 300,000 lamps with as many cues, 300,000 parts in one cue, 300,000 presets, and
  18 million recalled changes. None was unduly slow, both reports kept their order over millions of
  entries, and README.md's figures for memory held.
- **The host.** A `Show` made before `main` and after it, in a forked child, in a shared object, and on
  20,000 short-lived threads with 32 KB stacks. Also negative and extreme numbers in the reports, a
  refused parking that keeps the old show, and the callers under ASan, UBSan and valgrind.

### Gaps for the owner to decide
In the first and the last, the lamp's home is at pan 0, and its travel time is 3000 ms.
1. **The known jump can land on a lit lamp,** though README.md gives it for a dark one. This is the worst
   case of gap 1 above. Cue 1 snaps the lamp to full after a 5000 ms delay. Cue 2 is manual, and snaps it
   to 0. Cue 3 follows at once, snaps it to full, and pans to 65535 in 4000 ms. With cue 2's GO at
   3000 ms, pan should be 0 and start to move. The new show's first stage has the lamp at full and pan at
   65535, with no flag, and its `lit_swivels()` is empty. With the GO at exactly 5000 ms, the lamp is at
   full on both sides of that jump.
2. **Each early GO, and each parking, compiles the whole show again.** README.md gives the cost of a
   compile, but an operator would feel it as a late GO. If 3,000 cues each recall every control of 2,000
   lamps, it takes 3 to 4 s and over 1 GB, beside the original show that's kept for jumping. With 300
   such cues, it takes 0.3 s. If memory runs out, the rehearsal program aborts with "cuelist: Memory",
   and has no exception to catch. Does a real show come near that size?
3. **An early GO can leave a lit beam on the wrong spot, and then snap it.** Cue 1 is empty. Cue 2 is
   manual, snaps the lamp to full, and snaps pan to 65535 after a 5000 ms delay. If the operator waits,
   the lamp lights on its mark. With the GO at 1000 ms, the turn is cut short, so the lamp stands lit for
   5 s at pan 21845, which no cue asked for, and then snaps. Only the snap is flagged. That's as README.md
   says. Should a head whose turn is cut short ignore its cue's delay?
