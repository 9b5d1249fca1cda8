// A weight as the ledger, a copy from it and its CSV give it.
import ./rules/amounts { Kg }
import ./rules/rounding { is_whole, nearest }

// A whole one has no tenths, so writing it without a decimal can't drop any.
pub type Reported = exact(Kg) | whole(kilograms: Int)

pub fn Reported.of(weight: Kg, in_whole_kg: Bool) -> Reported {
  // Weights that have been rounded so as to add up stay as they are.
  claim match result {
    :exact(kg) => not in_whole_kg and kg == weight
    :whole(kilograms) => in_whole_kg and if is_whole(weight) { kilograms * 10 == weight.units }
  }

  if in_whole_kg { :whole(nearest(weight).units / 10) } else { :exact(weight) }
}

// Its text is for a spreadsheet, with no thousands marked. A grid takes it for one cell only if
// it can be read back too.
pub Reported is Shown, FromText {
  fn text(self) -> Text {
    match self {
      :exact(kg) => "{kg}"
      :whole(kilograms) => "{kilograms}"
    }
  }

  fn read(text: Str) -> Reported? {
    if text.to_int() is some(kilograms) { :whole(kilograms) } else { :exact(try Kg.read(text)) }
  }
}

expect "{Reported.of(27_355, false)}" == "27355.0" and "{Reported.of(27_355, true)}" == "27355"
expect Reported.of(898.5, true) == :whole(899)
expect Reported.read("5.0") == :exact(5) and Reported.read("5") == :whole(5)
