import ../rules/amounts { Percent }
import ../rules/processing { Yields }
import ../sample { sample_plan }

fn adds_up(stream: Stream) -> Bool {
  stream.parts.is_empty()
    or (stream.parts.sum(part => part.weight) == stream.weight
      and stream.parts.all(part => adds_up(part)))
}

type Rate = Int where 10 <= it <= 500

test "every kilogram bought ends up somewhere" (entries: [(u16, u8, u8); 5], rates: [Rate; 3]) {
  var plan = sample_plan()
  plan.terms.yields = Yields {
    ground: Percent.units(rates[0] * 2),
    butter: Percent.units(rates[1]),
    powder: Percent.units(rates[2]),
  }

  for m, (bought, dark, drink) in entries {
    plan.set_purchase(m, Kg.units(bought))
    plan.set_sale(0, m, Kg.units(dark))
    plan.set_sale(2, m, Kg(drink))
  }

  purchase = streams_of(Balance.of(plan))
  expect adds_up(purchase)
  expect lay_out(purchase).all(band => 0.0 <= band.top and band.top + band.thickness <= height)
}

test "parts leave their stream side by side, and thin ends have room for their labels" {
  bands = lay_out(split("All", :beans, 162, [end("Most", :beans, 159), end("Rest", :lost, 3)]))
  expect bands[1..].map(band => (band.from_top, band.top, band.thickness))
    == [(27.0, 18.5, 159.0), (186.0, 188.5, 3.0)]
}
