# Notes

## Open questions
- **What if the operator presses GO before the last cue has finished?** SPEC.md lets each manual cue
  finish, so only a follow-on interrupts a fade. A caller gets an early GO by compiling again with
  that cue as a follow-on, timed to the press. That can't be done while a follow-on before it has
  yet to start, since a negative wait is refused. Should such a GO start that follow-on at once, skip
  it, or be ignored?
- **Who wins when an earlier cue's delay outlasts a later cue's?** The later cue does, and the
  earlier fade never runs. Otherwise an earlier cue would change a later one's level.
- **How long does a lamp's motor take?** SPEC.md gives no speeds, so a lamp is taken to be where its
  pan and tilt say. One that snaps round in the dark just before it lights isn't flagged, and
  nor is one that snaps round just as it starts to fade up, or in the instant that it's blacked out.
- **Do lamps have colour, zoom or other controls?** SPEC.md names only levels and swivelling, so a
  lamp has intensity, pan and tilt. Any other control can be listed as a fixed lamp of its own.
- **Should running out of memory throw?** It ends the rehearsal program. The header could throw
  `std::bad_alloc` instead, if it gave each show a heap and made every call through `cuelist_TRY`.

## Rules that must always hold
1. Jumping to a cue gives exactly the levels that playing there would give, with each manual cue
   allowed to finish.
2. A level holds until a later cue changes it.
3. An interrupted fade continues from its current level without a jump.
4. The cue that's named for a level is the one that set it, or is fading it.
5. No lamp swivels while lit without being flagged, and a dark or still lamp is never flagged.
6. A mistake in the cue list is refused with its place, and never crashes the rehearsal program.

## Other rules
- Before the first cue, every lamp is dark, and a moving lamp points at its home.
- A fade is a straight line, rounded toward the level that it began at.
- A lamp is lit at any intensity above 0.
- A fade is moving from its first instant until just before its last. A snap, which has no fade
  time, is moving for its one millisecond, even if the stage counts as settled by then.
- Changes that begin at the same instant happen in cue order, so a snap and then a fade is a flash.
  Snaps that cancel out in the same instant move nothing.
- A cue that restates a level becomes responsible for it. For a preset's level, the cue that
  recalled it is responsible.
- A recall with an empty list of lamps takes nothing, and one may list a lamp twice.
- A part that changes nothing, or whose fade is taken over, still counts toward its cue's length.
- A stage lists the lamps in the order that they were given, whatever their numbers. `lit_swivels` is
  in cue order, and lists a cue's lamps in that same order.
- A plot is refused if it repeats a lamp's or a preset's number, names a lamp or a preset that doesn't
  exist, aims a fixed lamp, sets a control twice in one preset or in one cue's own settings, takes a
  lamp from a preset that doesn't set it, begins with a follow-on, has a cue number that doesn't
  rise, has an unknown control or kind of trigger, has a level or a time that's out of range, or
  runs for 2^62 ms or more. Only the first mistake that's found is reported.
