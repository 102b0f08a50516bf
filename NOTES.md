# Notes
README.md explains the words that are used here.

## Rules that must always hold
1. Jumping to a cue gives exactly the levels that playing there would give, with each manual cue
   allowed to finish.
2. A level holds until a later cue changes it, and the cue that's named for it is the one that set it,
   or is fading it.
3. An interrupted fade continues from its current level without a jump.
4. No lamp swivels while lit without being flagged, and a dark or still lamp is never flagged.
5. A mistake in the plot is refused with its place, and never crashes the rehearsal program.
6. A lamp is dark throughout its turn, whole or cut short, and the turn is over by the time its cue
   starts.
7. Travel times never change an intensity, or the cue responsible for it, at any cue and elapsed time.
8. An early GO, for a manual cue or a waiting follow-on, changes no stage before it. Every level, moving
   or still, carries on from where it is without a jump, unless a cue snaps it.
9. A parked lamp has its parked intensity at every cue and elapsed time, never moving and with no cue
   responsible. Parking it changes no other lamp's levels, nor the cues responsible for them.

In rules 1 to 4, a whole turn counts as its cue's change, run early, and finishes before the next GO.
One that's cut short counts as the early part of that change. No cue changes a parked intensity, and
it's that intensity that makes a parked lamp lit or dark.

## Other rules
### Cues and fades
- A fade is a straight line, rounded toward the level that it began at.
- A fade is moving from its first instant until just before its last. A snap is moving for its one
  millisecond, even if the stage counts as settled by then.
- A later cue's change cancels an earlier cue's change to that control that's still in its delay.
- Changes that begin at the same instant happen in cue order, so a snap and then a fade is a flash.
  Snaps that cancel out in the same instant move nothing.
- A cue that restates a level becomes responsible for it. For a preset's level, the cue that recalled it
  is responsible.
- A recall with an empty list of lamps takes nothing, and one may list a lamp twice.
- A part that changes nothing, whose fade is taken over, or that sets a parked lamp's intensity, still
  counts toward its cue's length.
- A stage lists the lamps in the order that they were given, whatever their numbers. `lit_swivels()` and
  `turns()` are in cue order, and list a cue's lamps in that same order.

### Turns
- A live part stops a turn just if its pan or its tilt is the one that wins in the cue, even if that
  only restates a level. A whole turn replaces a pan or a tilt that only restates a level, too.
- A turn begins as soon as all of these are so, going by the earlier cues alone, with their own turns.
  - The first cue has started, and the lamp is dark for good.
  - The lamp has been put out. If an earlier cue gives it an intensity above 0, take the last that
    does, even if it's taken over before it has lit the lamp. The first in time of the later changes to
    that intensity has to have begun, counting each one's delay.
  - The last changes in cue order to the pan and the tilt have ended. After a turn that's cut short,
    those are its cue's written changes.
- The stage waits to settle for each whole turn that begins before the next manual cue, but not for the
  rest of one that's cut short. A follow-on never waits for a turn.

### Mistakes
Only the first mistake that's found is reported. A plot is refused if it does any of these.
- It repeats a lamp's or a preset's number, or has a cue number that doesn't rise.
- It names a lamp or a preset that doesn't exist, or takes a lamp from a preset that doesn't set it.
- It aims a fixed lamp, or gives it a travel time.
- It sets a control twice in one preset or in one cue's own settings, even on a parked lamp.
- It begins with a follow-on.
- It has an unknown control or kind of trigger.
- It has a level or a time that's out of range. Homes and parked intensities are levels, and a travel
  time runs from 1 to 2^32 - 1 ms.
- It runs for 2^62 ms or more with its turns.
