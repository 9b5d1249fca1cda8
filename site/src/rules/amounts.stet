// Weights and percentages. They're exact decimals, so nothing is rounded except by the functions
// here, and each of those rounds against the claim.
pub type Kg = Decimal(1)
pub type Weight = Kg where it >= 0

// The smallest weight that the books can tell from nothing.
pub const step: Kg = 0.1

pub type Percent = Decimal(1)
pub type Share = Percent where 0 <= it <= 100, "must be from 0 to 100%"
pub type Yield = Percent where 1 <= it <= 100, "must be from 1 to 100%"

// A Percent's units are tenths, so this many of them make a whole.
pub const whole = 1000

// What comes out when `input` is processed, rounded down.
pub fn output_of(input: Weight, rate: Yield) -> Weight {
  claim result.units * whole <= input.units * rate.units < (result.units + 1) * whole
  claim result <= input

  Kg.units(input.units * rate.units / whole)
}

// The least input that gives `output`.
pub fn input_for(output: Weight, rate: Yield) -> Weight {
  claim (result.units - 1) * rate.units < output.units * whole <= result.units * rate.units

  Kg.units((output.units * whole).ceil_div(rate.units))
}

// How much of an ingredient there is in `weight` of a product, rounded up.
pub fn part_of(weight: Weight, share: Share) -> Weight {
  claim (result.units - 1) * whole < weight.units * share.units <= result.units * whole

  Kg.units((weight.units * share.units).ceil_div(whole))
}

// How far `held` falls short of `needed`.
pub fn shortfall(needed: Kg, held: Kg) -> Weight {
  if needed > held { needed - held } else { 0 }
}

expect output_of(100.1, 82) == 82.0
expect input_for(82.1, 82) == 100.2
expect part_of(0.1, 0.1) == 0.1
expect shortfall(5, 7) == 0 and shortfall(7, 5) == 2
