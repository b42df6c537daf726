// Plays beats one at a time, slowly enough to follow.
import ./script { Beat }
import ./words { sentence }

pub table Pace | title: Str | percent: Int {
  gentle       | "Gentle"   | 150
  steady       | "Steady"   | 100
  brisk        | "Brisk"    | 60
}

// Even a sentence that named every parcel that can be aboard at once would be shorter. It puts a
// limit on a beat's length.
const longest_sentence = 400

// A playback that's stepping pauses when its beat is over.
pub type Mode = running | stepping | paused

pub type Playback {
  pub readonly beats: List<Beat>,
  // How many beats have left the screen.
  pub readonly played: Size = 0,
  pub readonly elapsed_ms: Int = 0,
  // This is fixed as a beat begins, so that a change of pace doesn't make the picture jump.
  pub readonly length_ms: Int,
  pub readonly mode: Mode = :running,
}
  claim @played <= @beats.size
  claim if @played < @beats.size {
    500 <= @length_ms <= 16_000 and 0 <= @elapsed_ms <= @length_ms
  }
  // A beat that has had all of its time stays on the screen only during a pause.
  claim if @played < @beats.size and @mode != :paused { @elapsed_ms < @length_ms }

pub fn Playback.new(take beats: List<Beat>, pace: Pace) -> Playback {
  claim never panics
  claim identical(result.beats, old beats)
  claim result.played == 0 and result.elapsed_ms == 0 and result.mode == :running

  Playback { length_ms: length_at(beats, 0, pace), beats }
}

pub fn Playback.is_playing(self) -> Bool { @played < @beats.size }

pub fn Playback.current(self) -> Beat? {
  claim if @is_playing() { identical(result, some(@beats[@played])) } else { result is none }

  @beats.get(@played)
}

// The beats that have begun, including the one that's showing.
pub fn Playback.begun(self) -> [Beat] { @beats[..min(@played + 1, @beats.size)] }

pub fn Playback.to_come(self) -> [Beat] { @beats[@begun().size..] }

pub fn Playback.advance(edit self, ms: u32, pace: Pace) {
  claim never panics
  claim @is_advanced_from(old self, ms)

  if not @is_playing() or @mode == :paused { return }
  if @elapsed_ms + ms < @length_ms {
    @elapsed_ms += ms
  } else if @mode == :stepping and not @to_come().is_empty() {
    @elapsed_ms = @length_ms
    @mode = :paused
  } else {
    @move_on(pace)
  }
}

pub spec fn Playback.is_advanced_from(self, before: Playback, ms: u32) -> Bool {
  if not before.is_playing() or before.mode == :paused { return identical(self, before) }
  if not identical(@beats, before.beats) { return false }
  is_last = before.played + 1 == @beats.size
  if @played != before.played {
    // However late a frame is, no beat is skipped, and none has less than half a second.
    @played == before.played + 1
      and before.elapsed_ms + ms >= max(before.length_ms, 500)
      and @elapsed_ms == 0
      and (is_last or (before.mode == :running and @mode == :running))
  } else if @mode != before.mode {
    // A step stops on its own beat, once that has had all of its time, unless it ends the move.
    before.mode == :stepping
      and not is_last
      and before.elapsed_ms + ms >= before.length_ms
      and @mode == :paused
      and @elapsed_ms == @length_ms
      and @length_ms == before.length_ms
  } else {
    // No beat stalls: its time runs, and it's over when that's used up.
    @elapsed_ms == before.elapsed_ms + ms
      and @elapsed_ms < @length_ms
      and @length_ms == before.length_ms
  }
}

// Go on, Step and Pause. The first two begin the next beat, if a step has finished this one.
pub fn Playback.set_mode(edit self, mode: Mode, pace: Pace) {
  claim never panics
  claim @is_switched_from(old self, mode)

  if not @is_playing() or mode == @mode { return }
  if mode != :paused and @elapsed_ms == @length_ms { @move_on(pace) }
  @mode = mode
}

pub spec fn Playback.is_switched_from(self, before: Playback, mode: Mode) -> Bool {
  // A press does nothing at rest, and nor does Step during a stepped beat.
  if not before.is_playing() or before.mode == mode { return identical(self, before) }
  if not identical(@beats, before.beats) or @mode != mode { return false }

  // No press takes any time from a beat.
  if before.elapsed_ms < before.length_ms or mode == :paused {
    (@played, @elapsed_ms, @length_ms) == (before.played, before.elapsed_ms, before.length_ms)
  } else {
    @played == before.played + 1 and @elapsed_ms == 0
  }
}

fn Playback.move_on(edit self, pace: Pace) {
  proved require @is_playing()

  @played += 1
  @elapsed_ms = 0
  @length_ms = length_at(@beats, @played, pace)
}

pub fn Playback.skip(edit self) {
  claim never panics
  claim not @is_playing() and identical(@begun(), old @beats[..]) and @to_come().is_empty()

  @played = @beats.size
}

// A beat lasts long enough to read, unless it's one of a run that all say much the same.
fn length_at(beats: [Beat], index: Size, pace: Pace) -> Int {
  beat = beats.get(index) else return 0
  steady_ms = match beat.deed {
    :passes(_, _) | :squeezes_past(_) => 850
    :calls_to_drive(_) => 3600
    else => 850 + 24 * min(sentence(beat.who, beat.deed).size, longest_sentence)
  }

  steady_ms * pace.percent / 100
}
