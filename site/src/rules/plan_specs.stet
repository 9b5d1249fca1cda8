// The words in which the claims speak of a plan. None of this runs.
part of plan

// The claims on years find each figure by its date, as the team does, and not by its position.
pub spec fn Plan.covers(self, date: YearMonth) -> Bool { 0 <= @number_of(date) < @purchases.size }

pub spec fn Plan.number_of(self, date: YearMonth) -> Int {
  (date.year - @first_year) * 12 + date.month - 1
}

// What one of the plan's rows has for a date. A month outside the plan has nothing.
spec fn Plan.figure(self, row: [Entry], date: YearMonth) -> Kg {
  if 0 <= @number_of(date) < row.size { row[@number_of(date)] } else { 0 }
}

// What the plan has from a month, as a purchase or in its opening balance.
pub spec fn Plan.dated(self, month: Int) -> Purchase {
  if 0 <= month < @purchases.size { return @purchases[month] }
  if -opening_months <= month < 0 { @opening[month + opening_months] } else { Purchase {} }
}

spec fn Plan.bought_in(self, date: YearMonth) -> Purchase { @dated(@number_of(date)) }

// Whether this plan, after its first year, has the purchases, recipes and sales of `shorter`.
pub spec fn Plan.goes_on_as(self, shorter: Plan) -> Bool {
  @terms == shorter.terms
    and @purchases[12..] == shorter.purchases
    and @products.size == shorter.products.size
    and every p, product in @products {
      product.recipe == shorter.products[p].recipe
        and product.sales[12..] == shorter.products[p].sales
    }
}

// Whether this is `earlier` over other years: each month that it covers has the purchases and
// sales that were dated in it, and the products and terms are as they were.
pub spec fn Plan.keeps_figures_of(self, earlier: Plan) -> Bool {
  @terms == earlier.terms
    and @products.size == earlier.products.size
    and (every p, product in @products {
      product.name == earlier.products[p].name and product.recipe == earlier.products[p].recipe
    })
    and every date: YearMonth {
      if @covers(date) {
        @bought_in(date) == earlier.bought_in(date) and every p, product in @products {
          @figure(product.sales, date) == earlier.figure(earlier.products[p].sales, date)
        }
      }
    }
}

// Whether this is `earlier` with the same or more beans in each month, and no other change.
pub spec fn Plan.only_adds_beans_to(self, earlier: Plan) -> Bool {
  @first_year == earlier.first_year
    and @opening == earlier.opening
    and identical(@products, earlier.products)
    and @terms == earlier.terms
    and @purchases.size == earlier.purchases.size
    and every m, bought in @purchases {
      bought.beans >= earlier.purchases[m].beans
        and bought == Purchase { ..earlier.purchases[m], beans: bought.beans }
    }
}

// Whether this is `earlier` with one sale set to `planned`, and no other change.
pub spec fn Plan.only_sets_sale(
  self,
  product: Size,
  month: Size,
  planned: Kg,
  earlier: Plan,
) -> Bool {
  product < earlier.products.size
    and @changes_only(product, earlier)
    and @products[product].name == earlier.products[product].name
    and @products[product].recipe == earlier.products[product].recipe
    and every m, weight in @products[product].sales {
      weight == if m == month { planned } else { earlier.products[product].sales[m] }
    }
}

spec fn Plan.keeps_all_but_products_of(self, earlier: Plan) -> Bool {
  @first_year == earlier.first_year
    and @opening == earlier.opening
    and @purchases == earlier.purchases
    and @terms == earlier.terms
}

spec fn Plan.changes_only(self, product: Size, earlier: Plan) -> Bool {
  @keeps_all_but_products_of(earlier)
    and @products.size == earlier.products.size
    and every p, other in @products { p == product or identical(other, earlier.products[p]) }
}
