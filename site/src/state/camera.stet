// The picture on the screen, which follows the game and the player's hand.
import ../rules/cast { Person }
import ../stage/floor_plan { Frame }
import ../stage/motion { between }
import ../stage/picture { Picture, Setting }
import ./game
import ./hand

pub var frame = fitting_frame()

// The page opens with the tap-tap still pulling up.
pub var shown = Picture {
  ..Picture(Setting { frame: fitting_frame(), crowd: game.ride.crowd }),
  distance: -0.12,
}

live is_dragging = hand.carried_to is not none

live setting = Setting {
  frame: @frame,
  crowd: game.crowd,
  stop: game.stop,
  roadside: roadside(),
  watched: if game.beat is some(beat) { beat.who } else { hand.rider },
  open_gap: hand.gap,
  is_curtain_call: game.phase == :finished,
}

live target = Picture(@setting)

// A beat's movement keeps time with the playback, so it can't start over if the setting changes.
live resting_setting: Setting? = if game.is_playing { none } else { @setting }

// Newcomers keep clear until the one who's getting off has gone.
fn roadside() -> List<Person> {
  if game.beat is some(beat) and beat.deed == :steps_down { return [beat.who] }
  is_boarding = game.phase == :boarding or game.last_move is some(:board(_, _))
  if is_boarding { game.ride.newcomers() } else { [] }
}

// The style sheets ask the same questions.
fn fitting_frame() -> Frame {
  if Window.matches_media("(min-width: 568px) and (max-height: 520px)") { return :low }
  if Window.matches_media("(max-width: 820px) and (orientation: portrait)") { :tall } else { :wide }
}

// Goes straight to how things stand, with no movement on the way.
pub fn cut() { @shown = @target }

task follow_window {
  loop {
    await Window.wait_for(["resize"])
    @frame = fitting_frame()
  }
}

// Each change starts from whatever is on the screen, so one that's interrupted doesn't jump.
task animate {
  restart on @resting_setting, game.beat, @is_dragging

  from = @shown
  is_parked = from.distance == @target.distance and from.shift == @target.shift
  glide_ms = if is_parked { 400.0 } else { 1500.0 }
  is_calm = Window.matches_media("(prefers-reduced-motion: reduce)")
  start = await Window.next_frame()
  loop {
    now = await Window.next_frame()
    progress = min(if game.is_playing { beat_progress() } else { (now - start) / glide_ms }, 1.0)
    var next = between(from, @target, progress, beat: game.beat)
    if is_calm {
      next = Picture { ..next, distance: @target.distance, shift: @target.shift }
    }

    follow_pointer(edit next)
    @shown = next
    if progress == 1.0 and not @is_dragging and not game.is_playing { return }
  }
}

fn follow_pointer(edit next: Picture) {
  (some(pick), some(anchor)) = (hand.chosen, hand.carried_to) else return
  match pick {
    :newcomer(person) => next.drag_person(game.crowd, person, anchor)
    :freight(parcel) => next.drag_freight(parcel, anchor)
  }
}

// The movement ends before the beat does, which leaves a moment to see where things landed.
fn beat_progress() -> F64 {
  F64(game.playback.elapsed_ms) / F64(game.playback.length_ms) / 0.75
}
