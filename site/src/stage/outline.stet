// How far each drawing in art/cargo.stet reaches from its foot.
import ../rules/cast { Parcel }

pub data Outline { left: F64, right: F64, height: F64 }

pub fn Outline.width(self) -> F64 { @right - @left }

pub fn outline(parcel: Parcel) -> Outline {
  (left, right, height) = reach(parcel)
  Outline { left: F64(left), right: F64(right), height: F64(height) }
}

table reach(parcel: Parcel) -> (Int, Int, Int) {
  :rice           => (-52, 52, 77)
  :tire           => (-37, 51, 75)
  :kola           => (-48, 62, 72)
  :chair          => (-56, 57, 78)
  :sewing_machine => (-54, 54, 74)
  :goat           => (-58, 58, 84)
  :plantains      => (-71, 69, 65)
  :cake           => (-56, 56, 91)
  :drum           => (-47, 47, 72)
  :fish           => (-70, 72, 62)
  :trombone       => (-80, 80, 54)
  :books          => (-50, 54, 58)
  :package        => (-48, 48, 67)
  :fan            => (-34, 34, 82)
  :bag            => (-50, 50, 66)
  :radio          => (-48, 54, 70)
  :hen            => (-53, 58, 78)
  :pineapple      => (-30, 30, 80)
  :globe          => (-30, 37, 78)
  :bouquet        => (-56, 56, 84)
  :coffee_pot     => (-44, 41, 66)
  :hard_hat       => (-44, 44, 43)
  :mango          => (-29, 50, 56)
  :sunday_hat     => (-68, 68, 62)
  :straw_hat      => (-62, 62, 44)
}
