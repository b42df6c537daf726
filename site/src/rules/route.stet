// The coast road east from Jacmel, and how many people are waiting at each stop.
pub table Stop | title: Str     | newcomers: Size {
  jacmel       | "Jacmel"       | 1
  cyvadier     | "Cyvadier"     | 2
  raymond      | "Raymond"      | 2
  cayes_jacmel | "Cayes-Jacmel" | 2
  kabic        | "Kabic"        | 2
  marigot      | "Marigot"      | 0
}

// How many the bench was built for.
pub const official_seats = 5

pub fn Stop.next(self) -> Stop? { Stop.all.get(Int(self) + 1) }
