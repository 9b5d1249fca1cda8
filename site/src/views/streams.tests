import ../rules/amounts { Percent }
import ../rules/processing { Yields }
import ../sample { sample_plan }

fn adds_up(stream: Stream) -> Bool {
  stream.parts.is_empty()
    or (stream.parts.sum(part => part.weight) == stream.weight
      and stream.parts.all(part => adds_up(part)))
}

type Rate = Int where 10 <= it <= 500

test "every kilogram bought ends up somewhere" (entries: [(u16, u8, u8); 5], rates: [Rate; 3]) {
  var plan = sample_plan()
  plan.terms.yields = Yields {
    ground: Percent.units(rates[0] * 2),
    butter: Percent.units(rates[1]),
    powder: Percent.units(rates[2]),
  }

  for m, (bought, dark, drink) in entries {
    plan.set_purchase(m, Kg.units(bought))
    plan.set_sale(0, m, Kg.units(dark))
    plan.set_sale(2, m, Kg(drink))
  }

  expect adds_up(streams_of(Balance.of(plan)))
}

test "parts leave their stream side by side, and thin ends have room for their labels" {
  (bands, height) =
    lay_out(split("All", :beans, 132, [end("Most", :beans, 129), end("Rest", :lost, 3)]))
  expect height == 156.0
  expect bands[1..].map(band => (band.from_top, band.top, band.thickness))
    == [(12.0, 3.0, 129.0), (141.0, 144.0, 3.0)]
}
