import ../rules/amounts { Percent }
import ../rules/processing { Yields }
import ../sample { sample_plan }

type Rate = Int where 10 <= it <= 500

test "every kilogram that's opened with or bought ends up somewhere" (
  entries: [(u16, u8, u8); 5],
  others: List<(u8, Credit, u16)>,
  rates: [Rate; 3],
) {
  var plan = sample_plan()
  plan.terms.yields = Yields {
    ground: Percent.units(rates[0] * 2),
    butter: Percent.units(rates[1]),
    powder: Percent.units(rates[2]),
  }

  for m, (bought, dark, drink) in entries {
    plan.set_purchase(m, Kg.units(bought), :beans)
    plan.set_sale(0, m, Kg.units(dark))
    plan.set_sale(2, m, Kg(drink))
  }

  for (when, credit, weight) in others {
    month = Int(when) % 8 - 3
    if not plan.set_opening(plan.date_of(month), Kg.units(weight), credit) {
      plan.set_purchase(month, Kg.units(weight), credit)
    }
  }

  // With a life of three months, only the last two of the opening balance count.
  (streams, counting) = (streams_of(Balance.of(plan)), plan.opening[118..] + plan.purchases)
  for credit in Credit.all {
    expect leaving(streams, source_of(credit)) == counting.sum(bought => bought.weight_of(credit))
  }

  for place in Place.all {
    expect place.first == 0
      or place.last == last_column
      or reaching(streams, place) == leaving(streams, place)
  }

  for band in lay_out(streams).bands {
    expect band.tops.all(top => 0.0 <= top and top + band.thickness <= height)
  }
}

test "streams leave their place side by side, and thin ends have room for their labels" {
  layout = lay_out([stream(:beans_in, :beans_expired, 159), stream(:beans_in, :beans_left, 3)])
  expect layout.ribbons.map(ribbon => (ribbon.tops[0], ribbon.tops[last_column], ribbon.thickness))
    == [(27.0, 19.5, 159.0), (186.0, 187.5, 3.0)]
}
