// The load on the springs, which decides how far they sag and how far the inks slip.
import ./cast { Person }

const kilos_a_rider = 70

fn kilos_of(person: Person) -> Int {
  kilos_a_rider + person.belongings().sum(parcel => Int(parcel.kilos))
}

pub fn load_kilos(bench: [Person]) -> Int { bench.sum(kilos_of) }

// This is 0 for an empty bench, and about 1 for ten riders. Tired springs give way faster as the
// load grows, so each newcomer shows more than the last.
pub fn sag(bench: [Person]) -> F64 {
  share = F64(load_kilos(bench)) / 800.0
  share * share
}

expect load_kilos([:judge, :baby]) == 70 + 6 + 1 + 70 + 1
expect sag([]) == 0.0

test "each newcomer sinks the springs further" (bench: List<Person>, newcomer: Person) {
  expect sag(bench + [newcomer]) > sag(bench)
}
