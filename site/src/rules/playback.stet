// Plays beats one at a time, slowly enough to follow.
import ./script { Beat }
import ./words { sentence }

pub table Pace | title: Str | percent: Int {
  gentle       | "Gentle"   | 150
  steady       | "Steady"   | 100
  brisk        | "Brisk"    | 60
}

pub type Playback {
  pub readonly beats: List<Beat>,
  // How many beats are over.
  pub readonly played: Size = 0,
  pub readonly elapsed_ms: Int = 0,
  // This is fixed as a beat begins, so that a change of pace doesn't make the picture jump.
  pub readonly length_ms: Int,
}
  claim @played <= @beats.size
  claim if @played < @beats.size { @length_ms >= 500 }

pub fn Playback.new(take beats: List<Beat>, pace: Pace) -> Playback {
  claim result.played == 0 and result.elapsed_ms == 0

  Playback { length_ms: length_at(beats, 0, pace), beats }
}

pub fn Playback.is_playing(self) -> Bool { @played < @beats.size }

pub fn Playback.current(self) -> Beat? { @beats.get(@played) }

// The beats that have begun, including the one that's showing.
pub fn Playback.begun(self) -> [Beat] { @beats[..min(@played + 1, @beats.size)] }

pub fn Playback.to_come(self) -> [Beat] { @beats[@begun().size..] }

pub fn Playback.advance(edit self, ms: u32, pace: Pace) {
  // However late a frame is, no beat is skipped, and none has less than half a second.
  claim if @played != old @played {
    @played == old @played + 1 and old @elapsed_ms + ms >= 500 and @elapsed_ms == 0
  }

  // Nor does one stall: its time runs, and it's over when that's used up.
  claim if old @is_playing() and @played == old @played {
    @elapsed_ms == old @elapsed_ms + ms
      and @elapsed_ms < @length_ms
      and @length_ms == old @length_ms
  }

  if not @is_playing() { return }
  @elapsed_ms += ms
  if @elapsed_ms < @length_ms { return }
  @played += 1
  @elapsed_ms = 0
  @length_ms = length_at(@beats, @played, pace)
}

// A beat lasts long enough to read, unless it's one of a run that all say much the same.
fn length_at(beats: [Beat], index: Size, pace: Pace) -> Int {
  beat = beats.get(index) else return 0
  steady_ms = match beat.deed {
    :passes(_, _) | :squeezes_past(_) => 850
    :calls_to_drive(_) => 3600
    else => 850 + 24 * sentence(beat.who, beat.deed).size
  }

  steady_ms * pace.percent / 100
}
