// The load on the springs, which decides how far they sag and how far the inks slip.
import ./cast { Parcel, Person }
import ./crowd { Crowd }

const kilos_a_rider = 70

fn kilos_of(person: Person) -> Int {
  kilos_a_rider + person.belongings().sum(parcel => Int(parcel.kilos))
}

pub fn freight_aboard(crowd: Crowd) -> List<Parcel> {
  Parcel.all.filter(
    parcel => parcel.is_freight() and crowd.place(parcel) is :held(_) | :on_the_roof
  )
}

pub fn load_kilos(bench: [Person], freight: [Parcel]) -> Int {
  bench.sum(kilos_of) + freight.sum(parcel => Int(parcel.kilos))
}

// This is 0 for an empty bench, and about 1 for ten riders. Tired springs give way faster as the
// load grows, so each newcomer shows more than the last.
pub fn sag(bench: [Person], freight: [Parcel]) -> F64 {
  share = F64(load_kilos(bench, freight)) / 800.0
  share * share
}

expect load_kilos([:judge, :baby], []) == 70 + 6 + 1 + 70 + 1
expect load_kilos([:baby], [:chair, :kola]) == 70 + 1 + 18 + 20
expect sag([], []) == 0.0

test "each newcomer sinks the springs further" (
  bench: List<Person>,
  newcomer: Person,
  freight: List<Parcel>,
) {
  expect sag(bench + [newcomer], freight) > sag(bench, freight)
}
