// How a plan is saved, and how one that was saved in the older form is read.
part of plan

pub Plan is Json {
  is_saved = true
  version = 2

  fn upgrade(take old: PlanV1) -> Plan {
    purchases = old.purchases.map(beans => Purchase { beans })
    Plan { first_year: old.first_year, purchases, products: old.products, terms: old.terms }
  }
}

// A plan as it was saved when only beans could be bought.
type PlanV1 { first_year: Year, purchases: List<Entry>, products: List<Product>, terms: Terms }
  claim 12 <= @purchases.size <= 12 * max_years and @purchases.size % 12 == 0
  claim @first_year + @purchases.size / 12 - 1 <= latest_year
  claim @products.size <= max_products
  claim every product in @products { product.sales.size == @purchases.size }
  // allow(slow-guard): the claim above limits the number of products.
  claim every later in 0..@products.size {
    every earlier in 0..later { @products[earlier].name != @products[later].name }
  }

pub PlanV1 is Json
