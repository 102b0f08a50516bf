// A plain lighting desk, which plays a show from the top a millisecond at a time. It's the model
// that jumping is compared with, so it shares none of the library's code.

import ../core/lamp { LampState }
import ../core/plot { Aim, Control, Cue, Lamp, Preset }
import ../core/swivels { LitSwivel }
import ../core/track { Reading }
import ../core/units { CueNumber }
import ../cuelist { Stage }

type Address = (Int, Control)

// A cue's change to one control. It waits for `delay` ticks, and then fades.
data Change { cue: CueNumber, delay: Int, fade: Int, target: Int }

data Fader { level: Int, from: Int = 0, age: Int = 0, change: Change? = none }

// What playing a show gave. `starts` has the frame at which each cue started.
pub data Recording {
  frames: List<Stage> = [],
  starts: List<Int> = [],
  swivels: List<LitSwivel> = [],
}

type Desk {
  lamps: List<Lamp>,
  presets: List<Preset>,
  cues: List<Cue>,
  faders: Map<Address, Fader> = Map(),
  waiting: List<(Address, Change)> = [],
  // The frame at which each cue that has started will end.
  ends: List<Int> = [],
  recording: Recording = Recording {},
}

// The operator presses GO once the stage has been still for `pause` frames.
pub fn play(lamps: [Lamp], presets: [Preset], cues: [Cue], pause: Int) -> Recording {
  var desk = Desk { lamps, presets, cues }
  for lamp in lamps {
    home = lamp.home else Aim { pan: 0, tilt: 0 }
    desk.faders[(lamp.number, :intensity)] = Fader { level: 0 }
    desk.faders[(lamp.number, :pan)] = Fader { level: home.pan }
    desk.faders[(lamp.number, :tilt)] = Fader { level: home.tilt }
  }

  while desk.next_cue() is some(cue) {
    desk.start(cue)
    desk.tick()
    while desk.recording.frames.last()?.is_settled == false { desk.tick() }
    for _ in 0..pause { desk.tick() }
  }

  desk.recording
}

fn Desk.now(self) -> Int { @recording.frames.size }

fn Desk.next_cue(self) -> Cue? { @cues.get(@ends.size) }

// The frame at which the next cue starts by itself, if it does.
fn Desk.follow_on_due(self) -> Int? {
  match (try @next_cue()).trigger {
    :manual => none
    :after_start(wait) => (try @recording.starts.last()) + wait
    :after_end(wait) => (try @ends.last()) + wait
  }
}

fn Desk.is_settled(self) -> Bool { @follow_on_due() is none and @ends.all(end => end <= @now()) }

fn Desk.start(edit self, cue: Cue) {
  var changes = Map<Address, Change>(), own = Map<Address, Change>(), end = @now()
  for part in cue.parts {
    end = max(end, @now() + part.delay_ms + part.fade_ms)
    timed = Change { cue: cue.number, delay: part.delay_ms, fade: part.fade_ms, target: 0 }
    for setting in part.settings {
      own[(setting.lamp, setting.control)] = Change { ..timed, target: setting.level }
    }

    for recall in part.recalls {
      preset = @presets.first_where(each => each.number == recall.preset) else panic("no preset")
      for setting in preset.settings {
        if recall.only_lamps is some(only) and not only.has(setting.lamp) { continue }
        changes[(setting.lamp, setting.control)] = Change { ..timed, target: setting.level }
      }
    }
  }

  for address, change in own { changes[address] = change }
  for address, change in changes { @waiting.push((address, change)) }
  @recording.starts.push(@now())
  @ends.push(end)
}

// Starts the changes that are due, records a frame, and moves on a millisecond.
fn Desk.tick(edit self) {
  while @follow_on_due() == @now() { @start(@cues[@ends.size]) }

  before = copy @faders
  var movers = List<(Address, CueNumber)>()
  for (address, change) in @waiting {
    edit fader = @faders.get(address) else panic("no fader")
    if change.delay > 0 or (fader.change is some(last) and last.cue > change.cue) { continue }
    fader = Fader { level: fader.level, from: fader.level, change }
    if change.fade == 0 and fader.level != change.target {
      fader.level = change.target
      movers.push((address, change.cue))
    }
  }

  // Snaps that cancel out never reach the lamp.
  movers.retain(((address, _)) => @faders.get(address)?.level != before.get(address)?.level)

  for address, fader in @faders {
    if fader.change is some(change) and fader.age < change.fade and fader.from != change.target {
      movers.push((address, change.cue))
    }
  }

  @record(movers)
  @waiting.retain(((_, change)) => change.delay > 0)
  for edit entry in @waiting { entry.1.delay -= 1 }
  for _, edit fader in @faders {
    change = fader.change else continue
    if fader.age == change.fade { continue }
    fader.age += 1
    fader.level = fader.from + (change.target - fader.from) * fader.age / change.fade
  }
}

// `movers` has each control that's moving, and the cue that's moving it.
fn Desk.record(edit self, movers: [(Address, CueNumber)]) {
  var states = List<LampState>()
  for lamp in @lamps.map(each => each.number) {
    intensity = @read((lamp, :intensity), movers)
    var swivels_while_lit = false
    for (address, cue) in movers {
      if address.0 != lamp or address.1 is :intensity or intensity.level == 0 { continue }
      swivels_while_lit = true
      @note_swivel(cue, lamp)
    }

    (pan, tilt) = (@read((lamp, :pan), movers), @read((lamp, :tilt), movers))
    states.push(LampState { lamp, intensity, pan, tilt, swivels_while_lit, prepared_for: none })
  }

  latest_cue = @cues[@ends.size - 1].number
  @recording.frames.push(Stage { lamps: states, latest_cue, is_settled: @is_settled() })
}

fn Desk.read(self, address: Address, movers: [(Address, CueNumber)]) -> Reading {
  fader = @faders.get(address) else panic("no fader")
  is_moving = movers.any(mover => mover.0 == address)
  Reading { level: u16(fader.level), cue: fader.change?.cue, is_moving }
}

fn Desk.note_swivel(edit self, cue: CueNumber, lamp: Int) {
  if @recording.swivels.any(seen => seen.cue == cue and seen.lamp == lamp) { return }
  index = @cues.find_where(each => each.number == cue) else panic("no cue")
  @recording.swivels.push(LitSwivel { cue, lamp, elapsed_ms: @now() - @recording.starts[index] })
}
