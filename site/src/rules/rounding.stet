// Rounding to whole kilograms, for a report. Nothing in the books is worked out from it.
import ./amounts { Kg }

pub spec fn is_whole(weight: Kg) -> Bool { weight.units % 10 == 0 }

// Whether `shown` is whole kilograms, and less than 1 kg from the true weight.
pub spec fn stands_for(shown: Kg, exact: Kg) -> Bool {
  is_whole(shown) and -10 < shown.units - exact.units < 10
}

// A half goes up. What's taken away is negative, and rounds as its weight does.
pub fn nearest(weight: Kg) -> Kg {
  claim is_whole(result)
  claim if weight >= 0 { -0.5 < result - weight <= 0.5 } else { -0.5 <= result - weight < 0.5 }

  kilograms = (weight.units.abs() + 5) / 10
  Kg.units(10 * (if weight < 0 { -kilograms } else { kilograms }))
}

// Rounds `parts` so that they add up to `total`, which is their sum, rounded either way. Where the
// nearest kilograms don't, those that were closest to going the other way do so, earliest first.
pub fn round_to_total(parts: [Kg], total: Kg) -> List<Kg> {
  proved require is_whole(total) and -10 < total.units - parts.sum().units < 10
  claim result.size == parts.size and result.sum() == total
  claim every i, part in parts { stands_for(result[i], part) }
  claim if parts.map(nearest).sum() == total { result == parts.map(nearest) }

  var shown = parts.map(nearest)
  while shown.sum() != total {
    invariant shown.size == parts.size and every i, part in parts { stands_for(shown[i], part) }
    invariant is_whole(shown.sum())
    invariant if parts.map(nearest).sum() == total { shown == parts.map(nearest) }

    direction = if shown.sum() < total { 1 } else { -1 }
    var best = 0
    for i in 1..parts.size {
      invariant best < parts.size and every j in 0..i {
        (parts[j] - shown[j]) * direction <= (parts[best] - shown[best]) * direction
      }

      if (parts[i] - shown[i]) * direction > (parts[best] - shown[best]) * direction { best = i }
    }

    proof some_part_lags(parts, shown, direction)
    prove (parts[best] - shown[best]) * direction > 0
    shown[best] += Kg(direction)
  }

  shown
}

// If the sum was rounded away from `direction`, so was one of its parts.
proof fn some_part_lags(parts: [Kg], shown: [Kg], direction: Int) {
  require parts.size == shown.size and (direction == 1 or direction == -1)
  claim if (parts.sum() - shown.sum()) * direction > 0 {
    any i in 0..parts.size { (parts[i] - shown[i]) * direction > 0 }
  }

  if parts.size > 0 {
    some_part_lags(parts[..parts.size - 1], shown[..parts.size - 1], direction)
  }
}
