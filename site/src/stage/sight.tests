// What can be seen in a picture. Here a parcel hides the whole box round it, which is quick enough
// to try on thousands of benches. The scripts in test/ measure the real shapes, on fewer.
import random
import ../rules/cast { Parcel, Perch, Person }
import ../rules/crowd { Crowd, Spot, babys_head }
import ../rules/helpers { random_turns, seated }
import ./baby { baby_at }
import ./filming { shots }
import ./floor_plan { slip, sunk, tilt }
import ./geometry { Point, point }
import ./gestures { caught }
import ./motion { between }
import ./outline { outline }
import ./picture { Picture, PlacedParcel, Setting }

// The end of every beat of a ride.
fn ridden(seed: Int) -> List<Setting> {
  random_turns(seed)
    .flat_map(turn => turn.beats)
    .map(beat => Setting { frame: :wide, crowd: beat.crowd, watched: beat.who })
}

// The baby and others, with their parcels dealt out at random, in piles of up to `most`. With no
// piles, the player may be holding a newcomer over a gap. It's none if the parcels don't fit.
fn dealt(seed: Int, most: Int) -> Setting? {
  var rng = random.new(seed), bench = Person.all.filter(person => person != :baby)
  rng.shuffle(edit bench)
  bench.truncate(rng.between(1, 9))
  bench.insert(rng.between(0, bench.size), :baby)
  var crowd = seated(bench)
  crowd.move_freight(Parcel.all[rng.below(4)], :held(Spot { holder: :baby, perch: :lap }))
  var spots = bench.flat_map(holder => Perch.all.map(perch => Spot { holder, perch }))
  var parcels = crowd.parcels_inside()
  rng.shuffle(edit spots)
  rng.shuffle(edit parcels)
  spots = spots.flat_map(spot => List.filled(rng.between(1, most), spot))
  for parcel in parcels {
    spot = spots.remove(try spots.find_where(spot => spot.takes(parcel)))
    crowd.hand([parcel], spot.holder, spot.perch)
  }

  is_choosing = most == 1 and bench.size < 10 and rng.chance(0.5)
  open_gap: Int? = if is_choosing { rng.between(0, bench.size) } else { none }
  Setting { frame: :wide, crowd, watched: rng.choice(bench), open_gap }
}

// Rides seldom make the worst benches, so these have some of both kinds.
fn samples(seed: Int) -> List<Setting> {
  benches = [1, 3, 6].flat_map(most => List.filled_by(100, at => dealt(100 * seed + at, most)))
  ridden(seed) + benches.filter_map(setting => setting)
}

// Where the blue ink puts a point of a parcel's box. Both shares run from 0 to 1.
fn printed(picture: Picture, parcel: Parcel, across: F64, up: F64) -> Point {
  (box, at) = (outline(parcel), picture.parcel(parcel).placement)
  own = point(box.left + box.width() * across, -box.height * up)
  at.base + slip(picture.sag) + own.turned(at.tilt) * at.scale
}

// This counts the margin of bare paper round it.
fn lies_over(picture: Picture, parcel: Parcel, spot: Point) -> Bool {
  (box, at) = (outline(parcel), picture.parcel(parcel).placement)
  own = (spot - at.base - slip(picture.sag)).turned(-at.tilt) / at.scale
  box.left - 4.0 < own.x < box.right + 4.0 and -box.height - 4.0 < own.y < 4.0
}

// Any parcel might be wished for.
fn has_its_star_over(picture: Picture, parcel: Parcel, spot: Point) -> Bool {
  star = picture.star_on(parcel)
  (spot.x - star.base.x).hypot(spot.y - star.base.y) < 14.0 * star.scale
}

// The posts, the roof's fringe and the side panel are painted in front of the bench.
fn is_behind_the_bodywork(picture: Picture, spot: Point) -> Bool {
  own = (spot - sunk(Point {}, picture.sag)).turned(-tilt(picture.sag))
  not (286.0 < own.x < 1024.0 and 144.0 < own.y < 404.0)
}

// Where a point of the baby's drawing is in the scene. Her head is a circle of radius 19.
fn on_the_baby(picture: Picture, own: Point) -> Point {
  pose = picture.pose(:baby)
  pose.lap + (baby_at(pose) + own).turned(pose.lean) * pose.scale
}

// The corners of her eyes and mouth.
const features = [(-9.5, -2.5), (9.5, -2.5), (-9.5, 3.5), (9.5, 3.5), (-5.0, 12.0), (5.0, 12.0)]

fn expect_baby_in_sight(setting: Setting) {
  picture = Picture(setting)
  for (x, y) in features {
    feature = on_the_baby(picture, point(x + 3.0 * picture.pose(:baby).gaze, y))
    expect not is_behind_the_bodywork(picture, feature)
    for parcel in setting.crowd.parcels_inside() {
      expect not lies_over(picture, parcel, feature)
        and not has_its_star_over(picture, parcel, feature)
    }
  }

  // All that's on her lap is lower than her mouth, so none of it can seem to be on her head.
  mouth = on_the_baby(picture, point(0.0, 9.0))
  for parcel in setting.crowd.pile(:baby, :lap) {
    expect printed(picture, parcel, 0.5, 1.0).y > mouth.y
  }

  // Her hat sits in the middle of her brow, however far the inks have slipped.
  if setting.crowd.pile(:baby, :overhead).first() is some(hat) {
    askew = printed(picture, hat, 0.5, 0.0) - on_the_baby(picture, point(0.0, -13.0))
    expect askew.x.hypot(askew.y) < 6.0
  }
}

test "whatever is where, the baby's face shows, with her hat above it and her lap's load below" {
  set_time_limit(120s)
  for setting in samples(each(0..20)) {
    if setting.crowd.bench.has(:baby) { expect_baby_in_sight(setting) }
  }
}

test "the baby's face shows with any parcel on her lap, any hat and any number aboard" {
  set_time_limit(120s)
  (parcel, hat) = (each(Parcel.all), each(Parcel.all.filter(hat => hat.is_hat())))
  if parcel == hat { return }
  others = seated([parcel, hat].filter_map(held => held.owner) + Person.all).bench
    .filter(person => person != :baby)
  for riders in 3..=10 {
    for seat in 0..riders {
      var crowd = seated(others[..seat] + [Person.baby] + others[seat..riders - 1])
      crowd.hand([:mango], others[0], :overhead)
      if parcel.is_freight() {
        crowd.move_freight(parcel, :held(Spot { holder: :baby, perch: :lap }))
      }

      crowd.hand([parcel], :baby, :lap)
      crowd.hand([hat], :baby, :overhead)
      expect_baby_in_sight(Setting { frame: :wide, crowd })
    }
  }
}

// How much of a parcel's box is clear of the bodywork, of the parcels in front of it, and of the
// star that would hide the most.
fn share_showing(picture: Picture, parcel: Parcel, inside: [Parcel]) -> F64 {
  near = inside.filter(other => (picture.foot(other).x - picture.foot(parcel).x).abs() < 200.0)
  in_front = near[(near.find(parcel) else panic("it's near itself")) + 1..]
  clear = List
    .filled_by(
      49,
      at => printed(picture, parcel, (F64(at % 7) + 0.5) / 7.0, (F64(at / 7) + 0.5) / 7.0),
    )
    .filter(spot => not is_behind_the_bodywork(picture, spot))
    .filter(spot => not in_front.any(other => lies_over(picture, other, spot)))
  starred =
    near.map(other => clear.count(spot => has_its_star_over(picture, other, spot))).max() else 0
  F64(clear.size - starred) / 49.0
}

test "whatever is where, at least a third of every parcel shows" {
  set_time_limit(120s)
  for setting in samples(each(0..20)) {
    picture = Picture(setting)
    inside = picture.parcels_back_to_front()
      .map(placed => placed.parcel)
      .filter(parcel => setting.crowd.is_inside(parcel))
    for parcel in inside { expect share_showing(picture, parcel, inside) >= 1.0 / 3.0 }
  }
}

fn touches_the_top_of_her_head(picture: Picture, parcel: Parcel) -> Bool {
  [-60.0, -30.0, 0.0, 30.0, 60.0].any(degrees => {
    lies_over(picture, parcel, on_the_baby(picture, point(0.0, -21.0).turned(degrees)))
  })
}

test "whatever is bound for the baby's lap keeps clear of the top of her head all the way" {
  set_time_limit(120s)
  var arrivals = 0, catches = 0
  for shot in shots(List.filled_by(100, seed => random_turns(seed)).flat_map(turns => turns)) {
    if not caught(shot.beat.deed).is_empty() { catches += 1 }
    for parcel in shot.beat.crowd.pile(:baby, :lap) {
      if shot.before.pile(:baby, :lap).has(parcel) { continue }
      arrivals += 1
      for step, frame in shot.frames(40) {
        // One of her own hats has to come off first.
        if step < 12 and shot.before.spot(parcel) == babys_head { continue }
        expect not touches_the_top_of_her_head(frame, parcel)

        // What her mother catches doesn't even hover over her.
        if caught(shot.beat.deed).has(parcel) {
          gap = frame.foot(parcel) - on_the_baby(frame, point(0.0, -21.0))
          expect gap.x.hypot(gap.y) > 40.0
        }

        // It never vanishes behind what a neighbor holds.
        in_front = frame.parcels_back_to_front().last() else panic("there are parcels")
        expect step == 40 or shot.beat.crowd.pile(:baby, :lap).has(in_front.parcel)
      }
    }
  }

  expect arrivals > 500 and catches > 35
}

test "freight that's let go above the baby, or to either side, keeps clear of the top of her head" {
  (riders, piece) = (each(6, 10), each(Parcel.all.filter(parcel => parcel.is_freight())))
  var crowd = seated(Person.all[..riders])
  var from = Picture(Setting { frame: :wide, crowd })
  crowd.move_freight(piece, :held(Spot { holder: :baby, perch: :lap }))
  to = Picture(Setting { frame: :wide, crowd })
  held_at = on_the_baby(from, point(F64(each(-80, -30, 0, 30, 80)), F64(each(-60, -150))))
  from.drag_freight(piece, held_at)
  for step in 0..=40 {
    expect not touches_the_top_of_her_head(between(from, to, F64(step) / 40.0), piece)
  }
}
