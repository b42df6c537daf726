// The passengers, their habits, and the parcels that they carry.

// What a passenger does on being nudged. The rule reads on from the verb, and "the next along" is
// the neighbor on the far side from the nudge.
pub table Habit | verb: Str | rule: Str {
  scoot         | "scoots"  | "over, which nudges the next along."
  hoist         | "hoists"  | "what's on the lap overhead. Whatever was up there tips onto the next along."
  offer         | "offers"  | "what's on the lap to the next along."
  trade         | "swaps"   | "laps with the next along."
  duck          | "ducks"   | "low, so that the nudger's topmost parcel sails over to the next along."
  twirl         | "twirls"  | "into the next seat along, and nudges the one beyond."
  relieve       | "takes"   | "what's on the nudger's lap, and won't hear a word about it."
  post          | "posts"   | "what's on the lap all the way to the end of the bench."
  bow           | "bows"    | "politely, which sends the nudge back the way it came."
  steady        | "stays"   | "perfectly still, so the nudge stops here."
}

// The baby and her mother share a seat, so they count as one passenger.
pub table Person | called: Str        | role: Str    | their: Str | habit: Habit {
  judge          | "Madan Célestin"   | "judge"      | "her"      | :bow
  baker          | "Bòs Anténor"      | "baker"      | "his"      | :steady
  baby           | "Ti Lou ak Manman" | "baby"       | "her"      | :offer
  trombonist     | "Maestro Wilner"   | "trombonist" | "his"      | :hoist
  nurse          | "Mis Nadège"       | "nurse"      | "her"      | :scoot
  grocer         | "Madan Roseline"   | "grocer"     | "her"      | :trade
  student        | "Fabiola"          | "student"    | "her"      | :duck
  postman        | "Mesye Lucien"     | "postman"    | "his"      | :post
  granny         | "Grann Yvette"     | "granny"     | "her"      | :relieve
  dancer         | "Jean-Robert"      | "dancer"     | "his"      | :twirl
  tailor         | "Bòs Duval"        | "tailor"     | "his"      | :bow
  engineer       | "Enjenyè Mirlande" | "engineer"   | "her"      | :hoist
  captain        | "Kapitèn Ovide"    | "captain"    | "his"      | :duck
  florist        | "Manmzèl Anaïse"   | "florist"    | "her"      | :trade
}

pub type Perch = lap | overhead

// These go from the heaviest to the lightest, which is the order that they're piled in. A parcel
// is either somebody's belonging, or freight.
pub table Parcel | noun: Str        | owner: Person? | perch: Perch | kilos: u8 {
  rice           | "sack of rice"   | none           | :lap         | 25
  tire           | "spare tire"     | none           | :lap         | 22
  kola           | "crate of kola"  | none           | :lap         | 20
  chair          | "rocking chair"  | none           | :lap         | 18
  sewing_machine | "sewing machine" | :tailor        | :lap         | 16
  goat           | "goat"           | :granny        | :lap         | 14
  plantains      | "plantains"      | :grocer        | :overhead    | 12
  cake           | "wedding cake"   | :baker         | :lap         | 10
  drum           | "drum"           | :dancer        | :lap         | 9
  fish           | "snapper"        | :captain       | :lap         | 8
  trombone       | "trombone case"  | :trombonist    | :lap         | 7
  books          | "law books"      | :judge         | :lap         | 6
  package        | "package"        | :postman       | :lap         | 5
  fan            | "electric fan"   | :engineer      | :lap         | 5
  bag            | "medical bag"    | :nurse         | :lap         | 4
  radio          | "radio"          | :dancer        | :overhead    | 3
  hen            | "hen"            | :grocer        | :lap         | 3
  pineapple      | "pineapple"      | :florist       | :overhead    | 2
  globe          | "globe"          | :student       | :lap         | 2
  bouquet        | "bouquet"        | :florist       | :lap         | 2
  coffee_pot     | "coffee pot"     | :granny        | :overhead    | 1
  hard_hat       | "hard hat"       | :engineer      | :overhead    | 1
  mango          | "mango"          | :baby          | :lap         | 1
  sunday_hat     | "Sunday hat"     | :judge         | :overhead    | 1
  straw_hat      | "straw hat"      | :trombonist    | :overhead    | 1
}

pub fn Person.belongings(self) -> List<Parcel> { Parcel.all.filter(parcel => parcel.owner == self) }

pub fn Parcel.is_freight(self) -> Bool { @owner is none }

pub fn Parcel.is_hat(self) -> Bool { self is :hard_hat | :sunday_hat | :straw_hat }

// The baby's head takes only a hat, and her mother balances nothing overhead.
pub fn Person.takes_overhead(self, parcel: Parcel) -> Bool { self != :baby or parcel.is_hat() }

// Of the parcels that fly toward someone's head, those that land there and those that are caught.
pub fn Person.sorts_out(self, parcels: [Parcel]) -> (List<Parcel>, List<Parcel>) {
  (
    parcels.filter(parcel => @takes_overhead(parcel)),
    parcels.filter(parcel => not @takes_overhead(parcel)),
  )
}
