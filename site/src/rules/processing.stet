// Roasting turns beans into ground cocoa, and pressing turns that into butter and powder together.
// Neither can be reversed.
import ./amounts { Kg, Weight, Yield, input_for, output_of, shortfall, whole }

// `ground` is a share of the beans that are roasted. The others are shares of what's pressed.
pub data Yields { ground: Yield, butter: Yield, powder: Yield }
  where butter + powder <= 100, "butter and powder can't add up to more than 100%"

// An amount of each of the three things that go into products.
pub data Cocoa { ground: Weight = 0, butter: Weight = 0, powder: Weight = 0 }

// How many beans to roast, and how much ground cocoa to press.
pub data Work { to_roast: Weight, to_press: Weight }

pub fn Cocoa.plus(self, other: Cocoa) -> Cocoa {
  Cocoa {
    ground: @ground + other.ground,
    butter: @butter + other.butter,
    powder: @powder + other.powder,
  }
}

// The same as a Cocoa, for sums in claims, which have no upper limit.
pub spec data Need { ground: Kg, butter: Kg, powder: Kg }

pub spec fn Cocoa.as_need(self) -> Need {
  Need { ground: @ground, butter: @butter, powder: @powder }
}

// Whether this work, with what's in stock, meets the need for each ingredient by itself.
pub spec fn is_enough(work: Work, need: Need, stock: Cocoa, yields: Yields) -> Bool {
  gives(work.to_roast, yields.ground, need.ground + work.to_press - stock.ground)
    and gives(work.to_press, yields.butter, need.butter - stock.butter)
    and gives(work.to_press, yields.powder, need.powder - stock.powder)
}

spec fn gives(input: Kg, rate: Yield, output: Kg) -> Bool {
  output.units * whole <= input.units * rate.units
}

// The least work that meets a need.
pub fn work_for(need: Cocoa, stock: Cocoa, yields: Yields) -> Work {
  claim is_enough(result, need.as_need(), stock, yields)
  claim every other: Work {
    if is_enough(other, need.as_need(), stock, yields) {
      result.to_roast <= other.to_roast and result.to_press <= other.to_press
    }
  }

  // Roasting gives just the ground cocoa that's lacking, with none to spare.
  claim result.to_roast.units * yields.ground.units / whole
    == max(0, (need.ground + result.to_press - stock.ground).units)

  for_butter = input_for(shortfall(need.butter, stock.butter), yields.butter)
  for_powder = input_for(shortfall(need.powder, stock.powder), yields.powder)
  to_press = max(for_butter, for_powder)
  to_roast = input_for(shortfall(need.ground + to_press, stock.ground), yields.ground)
  Work { to_roast, to_press }
}

// Processes some lots, each of which keeps its age. The total is rounded once, and the crumbs that
// this saves go to older lots, so that rounding never makes a credit last longer.
pub fn process(lots: [Weight], rate: Yield) -> List<Weight> {
  claim result.size == lots.size
  claim result.sum().units == lots.sum().units * rate.units / whole
  claim every i in 0..lots.size { result[i] <= lots[i] }
  claim every i in 0..lots.size {
    result[i..].sum().units == lots[i..].sum().units * rate.units / whole
  }

  var made = List<Weight>.filled(lots.size, 0)
  var newer_input: Weight = 0
  for i, lot in reverse lots {
    invariant made.size == lots.size and newer_input == lots[i..].sum()
    invariant made[i..].sum().units == newer_input.units * rate.units / whole
    invariant every j in i..lots.size {
      made[j..].sum().units == lots[j..].sum().units * rate.units / whole
    }

    made[i] = output_of(newer_input + lot, rate) - output_of(newer_input, rate)
    newer_input += lot
  }

  made
}
