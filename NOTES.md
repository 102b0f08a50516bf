# Notes

## Open questions
None.

## Rules that must always hold
1. Jumping to a cue gives exactly the levels that playing there would give, with each manual cue
   allowed to finish.
2. A level holds until a later cue changes it.
3. An interrupted fade continues from its current level without a jump.
4. The cue that's named for a level is the one that set it, or is fading it.
5. No lamp swivels while lit without being flagged, and a dark or still lamp is never flagged.
6. A mistake in the cue list is refused with its place, and never crashes the rehearsal program.
7. A lamp is dark throughout its turn, whole or cut short, and the turn is over by the time its cue
   starts.
8. Travel times never change an intensity, or the cue responsible for it, at any cue and elapsed time.
9. At an early GO, every level carries on from where it is, without a jump, unless a cue snaps it.
   That goes for a still head as well as a moving one.
10. A parked lamp has its parked intensity at every cue and elapsed time. That intensity is never
    moving, and no cue is responsible for it.
11. Parking a lamp changes no other lamp's levels, nor the cues responsible for them.
12. An early GO doesn't change the past: every stage before the GO is the same in the new show as in
    the old one.

In rules 1 to 5, a whole turn counts as its cue's change made early, and finishes before the next GO.
One that's cut short counts as the early part of its cue's change. No cue changes a parked intensity,
and it's that intensity that makes a parked lamp lit or dark.

## Other rules
- Before the first cue, every lamp is dark unless it's parked, and a moving lamp points at its home.
- A fade is a straight line, rounded toward the level that it began at.
- A lamp has intensity, pan and tilt, and no colour or zoom. It's lit at any intensity above 0.
- A later cue's change cancels an earlier cue's change to that control that's still in its delay.
- A GO while a follow-on is waiting starts that follow-on, and counts as an early GO in every rule. One
  that would skip a waiting follow-on is refused.
- A change that runs as written takes its written time, however slow the head.
- A fade is moving from its first instant until just before its last. A snap, which has no fade
  time, is moving for its one millisecond, even if the stage counts as settled by then.
- Changes that begin at the same instant happen in cue order, so a snap and then a fade is a flash.
  Snaps that cancel out in the same instant move nothing.
- A cue that restates a level becomes responsible for it. For a preset's level, the cue that
  recalled it is responsible.
- A recall with an empty list of lamps takes nothing, and one may list a lamp twice.
- A part that changes nothing, whose fade is taken over, or that sets a parked intensity, still counts
  toward its cue's length.
- A stage lists the lamps in the order that they were given, whatever their numbers. `lit_swivels` is
  in cue order, and lists a cue's lamps in that same order.
- A plot is refused if it repeats a lamp's or a preset's number, names a lamp or a preset that doesn't
  exist, aims a fixed lamp or gives it a travel time, sets a control twice in one preset or in one
  cue's own settings, takes a lamp from a preset that doesn't set it, begins with a follow-on, has a
  cue number that doesn't rise, has an unknown control or kind of trigger, has a level or a time that's
  out of range (a travel time runs from 1 to 2^32 - 1 ms), or runs for 2^62 ms or more with its turns.
  A parked intensity is a level, and a setting of one is checked like any other. Only the first mistake
  that's found is reported.

### Turns
- A cue wants a turn for a lamp with a travel time if the earlier cues leave it at intensity 0, and
  this one sets or recalls both an intensity above 0 and a new pan or tilt. It wants none if the pan or
  the tilt that wins is from a live part, even one that only restates a level.
- A lamp that's parked at 0 turns just as if it weren't parked, by the intensities that the cues give
  it. No cue wants a turn for one that's parked above 0, so a stage can settle sooner while it's parked.
- A whole turn replaces the cue's pan and tilt changes, including one that only restates a level. They
  fade together for travel time × the larger distance ÷ 65535 ms, rounded up.
- It begins once the intensity stays 0, the first cue has started, and the last changes in cue order to
  the pan and the tilt have ended. That goes by the earlier cues alone, with their own turns made.
- It also waits for the lamp to be put out. Take the last earlier cue that gives it an intensity above
  0, if there is one, even if it's taken over before it has lit the lamp. The turn doesn't begin until
  the first in time of the later changes to that intensity begins, counting each one's delay.
- The stage settles only when each turn that begins before the next manual cue has ended. Follow-ons
  never wait.
- A turn that can begin before its cue starts, but would end after that, is cut short. It runs as the
  whole turn would, and stops as its cue starts. The cue's pan and tilt changes then run as written,
  from there, and a later turn waits for them. The part that isn't made adds to no settling time.
- A turn that could begin only when its cue starts, or later, isn't made.
- From a turn's first instant, its cue is responsible for the controls that it sets. The lamp is
  prepared for that cue until the cue starts.
