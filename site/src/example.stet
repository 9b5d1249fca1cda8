// The plan that a first visit shows. The chocolatier is made up: it buys with the harvests, and
// sells most before Easter and Christmas.
import ./rules/amounts { Kg }
import ./rules/plan { Plan }
import ./rules/sales { Recipe }

const tonnes_bought = [
  62, 0, 44, 0, 0, 14, 0, 0, 0, 0, 8, 30,
  40, 0, 24, 0, 0, 22, 0, 0, 18, 0, 8, 20,
]

// Each month's sales, as a percentage of a usual month's.
const bars = [90, 100, 120, 110, 85, 70, 60, 70, 100, 130, 150, 140]
const gifts = [40, 120, 200, 120, 70, 40, 30, 40, 80, 150, 260, 240]
const warm_drinks = [150, 140, 100, 70, 50, 40, 40, 40, 80, 120, 160, 180]

pub fn example_plan() -> Plan {
  var plan = Plan.blank(2027)
  plan.add_year_after()
  plan.terms.life = 6
  for m, tonnes in tonnes_bought { plan.set_purchase(m, Kg(tonnes * 1000), :beans) }

  add(edit plan, "Noir 72%", Recipe { ground: 62, butter: 10 }, 4000, bars)
  add(edit plan, "Lait des Alpes", Recipe { ground: 14, butter: 24 }, 6000, bars)
  add(edit plan, "Pralinés", Recipe { ground: 22, butter: 18 }, 1500, gifts)
  add(edit plan, "Blanc vanille", Recipe { butter: 32 }, 1200, bars)
  add(edit plan, "Chocolat chaud", Recipe { ground: 5, powder: 40 }, 3000, warm_drinks)
  plan
}

fn add(edit plan: Plan, name: Str, recipe: Recipe, usual_kg: Int, season: [Int]) {
  plan.add_product(name, recipe)
  for m in 0..plan.purchases.size {
    plan.set_sale(plan.products.size - 1, m, Kg(usual_kg * season[m % 12] / 100))
  }
}
