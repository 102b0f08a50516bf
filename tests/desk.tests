// A plain lighting desk, which plays a show from the top a millisecond at a time. It's the model
// that jumping is compared with, so it shares none of the library's code.

import ../core/lamp { LampState }
import ../core/plot { Aim, Control, Cue, Lamp, Part, Preset }
import ../core/swivels { LitSwivel }
import ../core/track { Reading }
import ../core/turn_report { TurnOutcome, TurnStart, WantedTurn }
import ../core/units { CueNumber }
import ../cuelist { Stage }

type Address = (Int, Control)

// A cue's change to one control. It waits for `delay` ticks, and then fades.
data Change { cue: CueNumber, delay: Int, fade: Int, target: Int, is_live: Bool = false }

// A turn for the cue at `index`. It begins `delay` ticks after the cue at `after` starts. One
// that's cut short is still running when its own cue starts.
data Turn { index: Int, lamp: Int, after: Int, delay: Int, fade: Int, is_cut_short: Bool = false }

fn Turn.sets(self, address: Address) -> Bool { address.0 == @lamp and address.1 is not :intensity }

data Fader { level: Int, from: Int = 0, age: Int = 0, change: Change? = none }

// What playing a show gave. `starts` has the frame at which each cue started.
pub data Recording {
  frames: List<Stage> = [],
  starts: List<Int> = [],
  swivels: List<LitSwivel> = [],
  turns: List<WantedTurn> = [],
}

type Desk {
  lamps: List<Lamp>,
  presets: List<Preset>,
  cues: List<Cue>,
  // The turns to run, in cue order.
  turns: List<Turn>,
  faders: Map<Address, Fader> = Map(),
  waiting: List<(Address, Change)> = [],
  // The frame at which each cue that has started will end.
  ends: List<Int> = [],
  // The frame at which each control's last change, in cue order, ends.
  change_ends: Map<Address, Int> = Map(),
  // For each lamp that a cue has brought up, the frames at which the later changes to 0 begin.
  blackouts: Map<Int, List<Int>> = Map(),
  recording: Recording = Recording {},
}

// The operator presses GO once the stage has been still for `pause` frames.
pub fn play(lamps: [Lamp], presets: [Preset], cues: [Cue], pause: Int) -> Recording {
  // Turns go by the intensities that the cues give, but a lamp that's held lit can't make any.
  released = lamps.map(lamp => Lamp { ..lamp, parked_intensity: none })
  can_go_dark = lamps.filter(lamp => lamp.parked_intensity is none or lamp.parked_intensity == 0)

  var running = List<Turn>(), report = List<WantedTurn>()
  for index, cue in cues {
    earlier = run(released, presets, cues[..index], running, pause)
    for lamp in can_go_dark {
      turn = earlier.wanted_turn(lamp, cue) else continue

      // The way to see if there's time for a turn is to try it.
      trial = run(lamps, presets, cues[..index + 1], running + [turn], pause)
      time_left = trial.recording.starts[index] - (trial.begins(turn) else panic("not begun"))
      late = turn.fade - time_left
      start = TurnStart { cue: cues[turn.after].number, elapsed_ms: turn.delay }
      outcome: TurnOutcome = if late > 0 { :too_late(late) } else { :made(start) }
      report.push(WantedTurn { cue: cue.number, lamp: lamp.number, length_ms: turn.fade, outcome })
      if time_left > 0 { running.push(Turn { ..turn, is_cut_short: late > 0 }) }
    }
  }

  Recording { ..run(lamps, presets, cues, running, pause).recording, turns: report }
}

fn run(lamps: [Lamp], presets: [Preset], cues: [Cue], turns: [Turn], pause: Int) -> Desk {
  var desk = Desk { lamps, presets, cues, turns }
  for lamp in lamps {
    home = lamp.home else Aim { pan: 0, tilt: 0 }
    desk.faders[(lamp.number, :intensity)] = Fader { level: 0 }
    desk.faders[(lamp.number, :pan)] = Fader { level: home.pan }
    desk.faders[(lamp.number, :tilt)] = Fader { level: home.tilt }
  }

  while desk.next_cue() is some(cue) {
    desk.start(cue)
    desk.tick()
    while desk.recording.frames.last()?.is_settled == false { desk.tick() }
    for _ in 0..pause { desk.tick() }
  }

  desk
}

// The turn that a cue would want, if it came after all those that this desk has played.
fn Desk.wanted_turn(self, lamp: Lamp, cue: Cue) -> Turn? {
  travel = Int(try lamp.travel_ms)
  changes = @changes_in(cue)
  if @read((lamp.number, :intensity), []).level > 0 { return none }
  if (try changes.get((lamp.number, :intensity))).target == 0 { return none }

  last_lit = @recording.frames.find_last_where(frame => {
    frame.lamps.any(state => state.lamp == lamp.number and state.intensity.level > 0)
  })

  first_blackout = @blackouts.get(lamp.number)?.min() else 0
  var frame = max((last_lit else -1) + 1, first_blackout), distance = 0
  for control in [Control.pan, Control.tilt] {
    address = (lamp.number, control)
    frame = max(frame, @change_ends.get(address) else 0)
    change = changes.get(address) else continue
    if change.is_live { return none }
    distance = max(distance, (change.target - @read(address, []).level).abs())
  }

  if distance == 0 { return none }
  after = @recording.starts.find_last_where(start => start <= frame) else 0
  delay = frame - (@recording.starts.get(after) else 0)
  fade = (travel * distance + 65534) / 65535
  Turn { index: @cues.size, lamp: lamp.number, after, delay, fade }
}

// The frame at which the turn begins, once that's known.
fn Desk.begins(self, turn: Turn) -> Int? { (try @recording.starts.get(turn.after)) + turn.delay }

fn Desk.now(self) -> Int { @recording.frames.size }

fn Desk.next_cue(self) -> Cue? { @cues.get(@ends.size) }

// The frame at which the next cue starts by itself, if it does.
fn Desk.follow_on_due(self) -> Int? {
  match (try @next_cue()).trigger {
    :manual => none
    :after_start(wait) => (try @recording.starts.last()) + wait
    :after_end(wait) => (try @ends.last()) + wait
  }
}

fn Desk.is_settled(self) -> Bool {
  @follow_on_due() is none and @ends.all(end => end <= @now()) and not @turns.any(turn => {
    not turn.is_cut_short and @begins(turn) is some(frame) and @now() < frame + turn.fade
  })
}

fn Desk.changes_in(self, cue: Cue) -> Map<Address, Change> {
  var changes = Map<Address, Change>(), own = Map<Address, Change>()
  for part in cue.parts {
    Part { delay_ms, fade_ms, is_live, .. } = part
    timed = Change { cue: cue.number, delay: delay_ms, fade: fade_ms, target: 0, is_live }
    for setting in part.settings {
      own[(setting.lamp, setting.control)] = Change { ..timed, target: setting.level }
    }

    for recall in part.recalls {
      preset = @presets.first_where(each => each.number == recall.preset) else panic("no preset")
      for setting in preset.settings {
        if recall.only_lamps is some(only) and not only.has(setting.lamp) { continue }
        changes[(setting.lamp, setting.control)] = Change { ..timed, target: setting.level }
      }
    }
  }

  for address, change in own { changes[address] = change }
  changes
}

fn Desk.start(edit self, cue: Cue) {
  index = @ends.size
  @recording.starts.push(@now())
  @ends.push(@now() + (cue.parts.map(part => Int(part.delay_ms) + part.fade_ms).max() else 0))

  for address, change in @changes_in(cue) {
    if address.1 is :intensity and change.target > 0 {
      @blackouts[address.0] = []
    } else if address.1 is :intensity and edit @blackouts.get(address.0) is some(frames) {
      frames.push(@recording.starts[index] + change.delay)
    }

    own_turn = @turns.first_where(turn => turn.index == index and turn.sets(address))
    if own_turn is some(turn) and not turn.is_cut_short {
      @change_ends[address] = (@begins(turn) else panic("not begun")) + turn.fade
    } else {
      if own_turn is not none { @stop(address) }
      @change_ends[address] = @now() + change.delay + change.fade
      @waiting.push((address, change))
    }
  }

  for turn in @turns.filter(each => each.after == index) {
    for address, change in @changes_in(@cues[turn.index]) {
      early = Change { ..change, delay: turn.delay, fade: turn.fade }
      if turn.sets(address) { @waiting.push((address, early)) }
    }
  }
}

// Holds a fader where it is, for the cue that has it.
fn Desk.stop(edit self, address: Address) {
  Fader { level, change, .. } = @faders.get(address) else panic("no fader")
  held = change.map(running => Change { ..running, fade: 0, target: level })
  @faders[address] = Fader { level, from: level, change: held }
}

// Starts the changes that are due, records a frame, and moves on a millisecond.
fn Desk.tick(edit self) {
  while @follow_on_due() == @now() { @start(@cues[@ends.size]) }

  before = copy @faders
  var movers = List<(Address, CueNumber)>()
  for (address, change) in @waiting {
    edit fader = @faders.get(address) else panic("no fader")
    if change.delay > 0 or (fader.change is some(last) and last.cue > change.cue) { continue }
    fader = Fader { level: fader.level, from: fader.level, change }
    if change.fade == 0 and fader.level != change.target {
      fader.level = change.target
      movers.push((address, change.cue))
    }
  }

  // Snaps that cancel out never reach the lamp.
  movers.retain(((address, _)) => @faders.get(address)?.level != before.get(address)?.level)

  for address, fader in @faders {
    if fader.change is some(change) and fader.age < change.fade and fader.from != change.target {
      movers.push((address, change.cue))
    }
  }

  @record(movers)
  @waiting.retain(((_, change)) => change.delay > 0)
  for edit entry in @waiting { entry.1.delay -= 1 }
  for _, edit fader in @faders {
    change = fader.change else continue
    if fader.age == change.fade { continue }
    fader.age += 1
    fader.level = fader.from + (change.target - fader.from) * fader.age / change.fade
  }
}

// `movers` has each control that's moving, and the cue that's moving it.
fn Desk.record(edit self, movers: [(Address, CueNumber)]) {
  var states = List<LampState>()
  for lamp in @lamps.map(each => each.number) {
    intensity = @read((lamp, :intensity), movers)
    var swivels_while_lit = false
    for (address, cue) in movers {
      if address.0 != lamp or address.1 is :intensity or intensity.level == 0 { continue }
      swivels_while_lit = true
      @note_swivel(cue, lamp)
    }

    (pan, tilt) = (@read((lamp, :pan), movers), @read((lamp, :tilt), movers))
    prepared_for = @prepared_for(lamp)
    states.push(LampState { lamp, intensity, pan, tilt, swivels_while_lit, prepared_for })
  }

  latest_cue = @cues[@ends.size - 1].number
  @recording.frames.push(Stage { lamps: states, latest_cue, is_settled: @is_settled() })
}

fn Desk.prepared_for(self, lamp: Int) -> CueNumber? {
  latest = try @turns.last_where(turn => {
    turn.lamp == lamp and @begins(turn) is some(frame) and frame <= @now()
  })

  if latest.index < @ends.size { none } else { @cues[latest.index].number }
}

fn Desk.read(self, address: Address, movers: [(Address, CueNumber)]) -> Reading {
  lamp = @lamps.first_where(each => each.number == address.0) else panic("no lamp")
  if address.1 is :intensity and lamp.parked_intensity is some(level) {
    return Reading { level, cue: none, is_moving: false }
  }

  fader = @faders.get(address) else panic("no fader")
  is_moving = movers.any(mover => mover.0 == address)
  Reading { level: u16(fader.level), cue: fader.change?.cue, is_moving }
}

fn Desk.note_swivel(edit self, cue: CueNumber, lamp: Int) {
  if @recording.swivels.any(seen => seen.cue == cue and seen.lamp == lamp) { return }
  index = @cues.find_where(each => each.number == cue) else panic("no cue")
  @recording.swivels.push(LitSwivel { cue, lamp, elapsed_ms: @now() - @recording.starts[index] })
}
