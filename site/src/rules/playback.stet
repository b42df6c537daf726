// Plays beats one at a time, slowly enough to follow.
import ./script { Beat }
import ./words { sentence }

pub table Pace | title: Str | percent: Int {
  gentle       | "Gentle"   | 150
  steady       | "Steady"   | 100
  brisk        | "Brisk"    | 60
}

// Even a sentence that named every parcel would be shorter. It puts a limit on a beat's length.
const longest_sentence = 400

pub type Playback {
  pub readonly beats: List<Beat>,
  // How many beats are over.
  pub readonly played: Size = 0,
  pub readonly elapsed_ms: Int = 0,
  // This is fixed as a beat begins, so that a change of pace doesn't make the picture jump.
  pub readonly length_ms: Int,
}
  claim @played <= @beats.size
  claim if @played < @beats.size {
    500 <= @length_ms <= 16_000 and 0 <= @elapsed_ms < @length_ms
  }

pub fn Playback.new(take beats: List<Beat>, pace: Pace) -> Playback {
  claim never panics
  claim identical(result.beats, old beats)
  claim result.played == 0 and result.elapsed_ms == 0

  Playback { length_ms: length_at(beats, 0, pace), beats }
}

pub fn Playback.is_playing(self) -> Bool { @played < @beats.size }

pub fn Playback.current(self) -> Beat? {
  claim if @is_playing() { identical(result, some(@beats[@played])) } else { result is none }

  @beats.get(@played)
}

// The beats that have begun, including the one that's showing.
pub fn Playback.begun(self) -> [Beat] { @beats[..min(@played + 1, @beats.size)] }

pub fn Playback.to_come(self) -> [Beat] { @beats[@begun().size..] }

pub fn Playback.advance(edit self, ms: u32, pace: Pace) {
  claim never panics
  claim @is_advanced_from(old self, ms)

  if not @is_playing() { return }
  @elapsed_ms += ms
  if @elapsed_ms < @length_ms { return }
  @played += 1
  @elapsed_ms = 0
  @length_ms = length_at(@beats, @played, pace)
}

pub spec fn Playback.is_advanced_from(self, before: Playback, ms: u32) -> Bool {
  if not identical(@beats, before.beats) { return false }
  if @played != before.played {
    // However late a frame is, no beat is skipped, and none has less than half a second.
    @played == before.played + 1
      and before.elapsed_ms + ms >= max(before.length_ms, 500)
      and @elapsed_ms == 0
  } else {
    // Nor does one stall: its time runs, and it's over when that's used up.
    not before.is_playing()
      or (@elapsed_ms == before.elapsed_ms + ms
        and @elapsed_ms < @length_ms
        and @length_ms == before.length_ms)
  }
}

pub fn Playback.skip(edit self) {
  claim never panics
  claim not @is_playing() and identical(@begun(), old @beats[..]) and @to_come().is_empty()

  @played = @beats.size
}

// A beat lasts long enough to read, unless it's one of a run that all say much the same.
fn length_at(beats: [Beat], index: Size, pace: Pace) -> Int {
  beat = beats.get(index) else return 0
  steady_ms = match beat.deed {
    :passes(_, _) | :squeezes_past(_) => 850
    :calls_to_drive(_) => 3600
    else => 850 + 24 * min(sentence(beat.who, beat.deed).size, longest_sentence)
  }

  steady_ms * pace.percent / 100
}
