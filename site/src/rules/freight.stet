// The goods that travel without their owners, from stall to stall.
import ./cast { Parcel }
import ./route { Stop }

// These go from the oldest to the newest.
pub table Freight | parcel: Parcel | from: Stop    | to: Stop {
  chair           | :chair         | :jacmel       | :raymond
  kola            | :kola          | :cyvadier     | :cayes_jacmel
  tire            | :tire          | :raymond      | :kabic
  rice            | :rice          | :cayes_jacmel | :marigot
}

// Each piece is tagged for the stop after next, and is heavier than any belonging.
claim every piece: Freight { Int(piece.to) == Int(piece.from) + 2 }

claim every piece: Freight {
  every parcel: Parcel { parcel.is_freight() or parcel.kilos < piece.parcel.kilos }
}

// Every parcel that has no owner has a tag.
claim every parcel: Parcel {
  parcel.is_freight() == any piece: Freight { piece.parcel == parcel }
}

pub fn tag_on(parcel: Parcel) -> Freight? {
  Freight.all.first_where(piece => piece.parcel == parcel)
}

pub fn sent_from(stop: Stop) -> Freight? { Freight.all.first_where(piece => piece.from == stop) }

pub fn sent_to(stop: Stop) -> Freight? { Freight.all.first_where(piece => piece.to == stop) }
