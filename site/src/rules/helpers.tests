import ./cast { Person }
import ./crowd { Crowd }

// These people on the bench, from the cab outward. Anyone who's named again is skipped.
pub fn seated(people: [Person]) -> Crowd {
  var crowd = Crowd()
  for person in people {
    if crowd.waiting.has(person) { crowd.board(person, crowd.bench.size) }
  }

  crowd
}
