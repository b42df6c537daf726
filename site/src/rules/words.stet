// What the narrator says of each beat, and what the passengers say in Kreyòl.
import ./cast { Parcel, Person }
import ./crowd { Crowd }
import ./freight { Freight }
import ./script { Deed }

pub fn sentence(who: Person, deed: Deed) -> Text { "The {who.role} {predicate(who, deed)}." }

fn predicate(who: Person, deed: Deed) -> Text {
  match deed {
    :boards => "squeezes in with {things(who, who.belongings())}"
    :scoots(next) => "scoots over, right up to the {next.role}"
    :hoists(raised, [], _) => "raises {things(who, raised)}"
    :hoists([], tipped, next) => "stretches, which {tips(who, tipped, next)}"
    :hoists(raised, tipped, next) => "raises {things(who, raised)}, which {tips(who, tipped, next)}"
    :offers(parcels, next) => "hands {things(who, parcels)} to the {next.role}"
    :trades(given, [], next) => "swaps {things(who, given)} for the {next.role}'s empty lap"
    :trades([], taken, next) => "swaps laps with the {next.role}, and gets {plainly(taken)}"
    :trades(given, taken, next) =>
      "swaps laps with the {next.role}: {plainly(given)} for {plainly(taken)}"
    :ducks(parcel, next) if next.takes_overhead(parcel) =>
      "ducks, and over to the {next.role} {sails(parcel)} the {parcel.noun}"
    :ducks(parcel, _) => "ducks, the {parcel.noun} {sails(parcel)} over, and {catches([parcel])}"
    :twirls(next) => "twirls into the {next.role}'s seat, and offers {who.their} own"
    :relieves(parcels, nudger) => "relieves the {nudger.role} of {plainly(parcels)}"
    :posts(parcels, _) => "posts {things(who, parcels)} to the end of the bench"
    :bows(nudger) => "bows, which nudges the {nudger.role} right back"
    :holds_still => "holds perfectly still"
    :shrugs(other) => "finds nothing to move, and nods to the {other.role}"
    :breathes_in => "has run out of bench, and breathes in"
    :passes(parcels, next) => "passes {things(who, parcels)} to the {next.role}"
    :stows(parcel, :lap) => "finds room for {things(who, [parcel])} on {who.their} lap"
    :stows(parcel, :overhead) => "finds room for {things(who, [parcel])} overhead"
    :entrusts(parcels, next) => "leaves {things(who, parcels)} with the {next.role}"
    :squeezes_past(other) => "squeezes past the {other.role}"
    :steps_down => "steps down with {things(who, who.belongings())}"
    :takes_on(parcel) => "takes the {parcel.noun} on {who.their} lap"
    :lifts(parcel) =>
      "lifts the {parcel.noun} onto the roof, since there aren't enough laps and heads"
    :hands_down(parcel) => "hands the {parcel.noun} down to the stall"
    :sends_up(parcel) => "calls to the stall, and the {parcel.noun} is lifted onto the roof"
    :calls_down(parcel) => "calls to the stall, and the {parcel.noun} is lifted down from the roof"
    :calls_to_drive(stop) => "calls to the driver, and off they go to {stop.title}"
    :taps => "taps for a stop, and is, naturally, the one furthest in"
    :delights(parcel) => "gets {who.their} wish: a turn with the {parcel.noun}"
  }
}

// For example, "her law books, the hen and the mango".
fn things(who: Person, parcels: [Parcel]) -> Text {
  listed(
    parcels.map(parcel => "{if parcel.owner == who { who.their } else { "the" }} {parcel.noun}")
  )
}

// Once a sentence has named a second rider, "her hen" could be either one's.
fn plainly(parcels: [Parcel]) -> Text { listed(parcels.map(parcel => "the {parcel.noun}")) }

fn tips(who: Person, parcels: [Parcel], next: Person) -> Text {
  match next.sorts_out(parcels) {
    (landed, []) => "tips {things(who, landed)} onto the {next.role}"
    ([], caught) => "tips {things(who, caught)}, and {catches(caught)}"
    (landed, caught) =>
      "tips {things(who, landed)} onto the baby, and her mother catches {plainly(caught)}"
  }
}

fn catches(parcels: [Parcel]) -> Text {
  "the baby's mother catches {if parcels.size > 1 or parcels.any(is_plural) { "them" } else { "it" }}"
}

fn sails(parcel: Parcel) -> Str {
  if is_plural(parcel) { "sail" } else { "sails" }
}

fn is_plural(parcel: Parcel) -> Bool { parcel is :plantains | :books }

fn listed(items: [Text]) -> Text {
  if items.size < 2 { return items.join("") }
  "{items[..items.size - 1].join(", ")} and {items[items.size - 1]}"
}

// What someone holds, and who has the rest of their belongings.
pub fn whereabouts(crowd: Crowd, person: Person) -> Text {
  held = crowd.held_by(person)
  var text = if held.is_empty() { "Hands free." } else { "Has {things(person, held)}." }
  for parcel in person.belongings() {
    if crowd.holder(parcel) is some(holder) and holder != person {
      text.add(" Will want the {parcel.noun} back from the {holder.role}.")
    }
  }

  text
}

pub fn tracking(crowd: Crowd, piece: Freight) -> Text {
  match crowd.place(piece.parcel) {
    :at_its_stall => "Waiting at {piece.from.title}."
    :held(spot) => "On the {spot.holder.role}'s {if spot.perch == :lap { "lap" } else { "head" }}."
    :on_the_roof => "On the roof."
    :delivered => "Delivered at {piece.to.title}."
  }
}

pub fn gap_name(bench: [Person], gap: Int) -> Text {
  match (bench.get(gap - 1), bench.get(gap)) {
    (some(inner), some(outer)) => "between the {inner.role} and the {outer.role}"
    (none, _) => "furthest in"
    (_, none) => "by the tailgate"
  }
}

pub table Phrase | kreyol: Str     | english: Str {
  hello          | "Bonjou!"       | "Good morning"
  any_room       | "Gen plas?"     | "Is there room?"
  pardon         | "Padon!"        | "Pardon me"
  careful        | "Atansyon!"     | "Look out"
  here           | "Men li!"       | "Here it is"
  allow_me       | "Kite m ede w!" | "Let me help you"
  after_you      | "Apre ou!"      | "After you"
  gently         | "Dousman…"      | "Gently"
  room           | "Gen plas!"     | "There's room"
  up             | "Monte l!"      | "Lift it up"
  down           | "Desann li!"    | "Bring it down"
  go             | "Ann ale!"      | "Let's go"
  stop           | "Mèsi, chofè!"  | "Thank you, driver, which means stop"
  thanks         | "Mèsi anpil!"   | "Thanks a lot"
  goodbye        | "Orevwa!"       | "Goodbye"
}

pub fn phrase(deed: Deed) -> Phrase {
  match deed {
    :boards | :shrugs(_) => :hello
    :scoots(_) | :squeezes_past(_) => :pardon
    :hoists(_, _, _) | :ducks(_, _) => :careful
    :offers(_, _) | :posts(_, _) | :passes(_, _) | :entrusts(_, _) | :hands_down(_) => :here
    :trades(_, _, _) | :relieves(_, _) => :allow_me
    :twirls(_) | :bows(_) => :after_you
    :holds_still => :gently
    :breathes_in | :stows(_, _) | :takes_on(_) => :room
    :lifts(_) | :sends_up(_) => :up
    :calls_down(_) => :down
    :calls_to_drive(_) => :go
    :taps => :stop
    :delights(_) => :thanks
    :steps_down => :goodbye
  }
}
