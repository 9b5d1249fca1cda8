// All that the team enters. A plan covers whole calendar years, and its months count from 0,
// so those of its opening balance are negative.
import json { Json }
import time { YearMonth }
import ./amounts { Kg, Weight }
import ./month { Credit, Month, Period, Terms }
import ./processing { Cocoa, Yields }
import ./sales { Order, Recipe, Stock }

// These limits keep every total within an Int, and the page quick.
pub const max_entry: Kg = 100_000_000
pub const max_years = 6
pub const max_products = 40
pub const earliest_year = 1900
pub const latest_year = 2999

// No credit lasts longer than this, so an older purchase could never count.
pub const opening_months = 120

pub type Entry = Kg where 0 <= it <= max_entry
pub type Year = Int where earliest_year <= it <= latest_year
pub type Name = Text where not it.is_blank() and it.size <= 120, "can't be blank or very long"

pub data Product { name: Name, recipe: Recipe, sales: List<Entry> }

// How much of each credit dates from one month.
pub data Purchase { beans: Entry = 0, ground: Entry = 0, butter: Entry = 0, powder: Entry = 0 }

pub fn Purchase.as_stock(self) -> Stock {
  Stock { beans: @beans, cocoa: Cocoa { ground: @ground, butter: @butter, powder: @powder } }
}

pub fn Purchase.weight_of(self, credit: Credit) -> Weight { credit.weight_in(@as_stock()) }

pub fn Purchase.with_weight(self, credit: Credit, weight: Entry) -> Purchase {
  claim every other: Credit {
    result.weight_of(other) == if other == credit { weight } else { @weight_of(other) }
  }

  match credit {
    :beans => Purchase { ..self, beans: weight }
    :ground => Purchase { ..self, ground: weight }
    :butter => Purchase { ..self, butter: weight }
    :powder => Purchase { ..self, powder: weight }
  }
}

// The opening balance has a purchase for each month before the plan, with the oldest first. When
// credit is short, the products are served in their order.
pub type Plan {
  pub readonly first_year: Year,
  pub readonly opening: List<Purchase> = no_purchases(opening_months),
  pub readonly purchases: List<Purchase>,
  pub readonly products: List<Product>,
  pub terms: Terms,
}
  claim @opening.size == opening_months
  claim 12 <= @purchases.size <= 12 * max_years and @purchases.size % 12 == 0
  claim @first_year + @purchases.size / 12 - 1 <= latest_year
  claim @products.size <= max_products
  claim every product in @products { product.sales.size == @purchases.size }
  // A product is known by its name.
  // allow(slow-guard): the claim above limits the number of products.
  claim every later in 0..@products.size {
    every earlier in 0..later { @products[earlier].name != @products[later].name }
  }

pub Plan is Json {
  is_saved = true
  version = 2

  fn upgrade(take old: PlanV1) -> Plan {
    purchases = old.purchases.map(beans => Purchase { beans })
    Plan { first_year: old.first_year, purchases, products: old.products, terms: old.terms }
  }
}

// A plan as it was saved when only beans could be bought.
type PlanV1 { first_year: Year, purchases: List<Entry>, products: List<Product>, terms: Terms }
  claim 12 <= @purchases.size <= 12 * max_years and @purchases.size % 12 == 0
  claim @first_year + @purchases.size / 12 - 1 <= latest_year
  claim @products.size <= max_products
  claim every product in @products { product.sales.size == @purchases.size }
  // allow(slow-guard): the claim above limits the number of products.
  claim every later in 0..@products.size {
    every earlier in 0..later { @products[earlier].name != @products[later].name }
  }

pub PlanV1 is Json

pub fn Plan.blank(year: Year) -> Plan {
  terms = Terms { yields: Yields { ground: 82, butter: 46, powder: 53 }, life: 12 }
  Plan { first_year: year, purchases: no_purchases(12), products: [], terms }
}

fn empty_months(count: Size) -> List<Entry> { List<Entry>.filled(count, 0) }
fn no_purchases(count: Size) -> List<Purchase> { List.filled(count, Purchase {}) }

// The claims on years find each figure by its date, as the team does, and not by its position.
pub spec fn Plan.covers(self, date: YearMonth) -> Bool { 0 <= @number_of(date) < @purchases.size }

pub spec fn Plan.number_of(self, date: YearMonth) -> Int {
  (date.year - @first_year) * 12 + date.month - 1
}

// What one of the plan's rows has for a date. A month outside the plan has nothing.
spec fn Plan.figure(self, row: [Entry], date: YearMonth) -> Kg {
  if 0 <= @number_of(date) < row.size { row[@number_of(date)] } else { 0 }
}

// What the plan has from a month, as a purchase or in its opening balance.
pub spec fn Plan.dated(self, month: Int) -> Purchase {
  if 0 <= month < @purchases.size { return @purchases[month] }
  if -opening_months <= month < 0 { @opening[month + opening_months] } else { Purchase {} }
}

spec fn Plan.bought_in(self, date: YearMonth) -> Purchase { @dated(@number_of(date)) }

// Whether this plan, after its first year, has the purchases, recipes and sales of `shorter`.
pub spec fn Plan.goes_on_as(self, shorter: Plan) -> Bool {
  @terms == shorter.terms
    and @purchases[12..] == shorter.purchases
    and @products.size == shorter.products.size
    and every p, product in @products {
      product.recipe == shorter.products[p].recipe
        and product.sales[12..] == shorter.products[p].sales
    }
}

// Whether this is `earlier` over other years: each month that it covers has the purchases and
// sales that were dated in it, and the products and terms are as they were.
pub spec fn Plan.keeps_figures_of(self, earlier: Plan) -> Bool {
  @terms == earlier.terms
    and @products.size == earlier.products.size
    and (every p, product in @products {
      product.name == earlier.products[p].name and product.recipe == earlier.products[p].recipe
    })
    and every date: YearMonth {
      if @covers(date) {
        @bought_in(date) == earlier.bought_in(date) and every p, product in @products {
          @figure(product.sales, date) == earlier.figure(earlier.products[p].sales, date)
        }
      }
    }
}

pub fn Plan.years(self) -> List<Int> {
  claim result == range_list(@first_year, @last_year() + 1)

  List.filled_by(@purchases.size / 12, i => @first_year + i)
}

pub fn Plan.last_year(self) -> Int {
  claim every date: YearMonth { @covers(date) == (@first_year <= date.year <= result) }

  @first_year + @purchases.size / 12 - 1
}

// The number of a year's first month, if the plan covers that year.
pub fn Plan.january_of(self, year: Int) -> Size? {
  claim every date: YearMonth {
    if date.year == year {
      (result is not none) == @covers(date)
        and if result is some(january) { @number_of(date) == january + date.month - 1 }
    }
  }

  if @first_year <= year <= @last_year() { Size((year - @first_year) * 12) } else { none }
}

pub fn Plan.position_of(self, name: Str) -> Size? {
  claim every p, product in @products { (result == p) == (product.name == name) }
  claim if result is some(p) { p < @products.size }

  @products.find_where(product => product.name == name)
}

pub fn Plan.date_of(self, month: Int) -> YearMonth {
  claim @number_of(result) == month

  YearMonth { year: @first_year + month.floor_div(12), month: month.floor_mod(12) + 1 }
}

// The last month in which the credit from a purchase can be spent. It may be after the plan's end.
pub fn Plan.last_month_of(self, bought_in: Int) -> Int { bought_in + @terms.life - 1 }

// The opening balance from its oldest entry on. Empty months before that would only slow the books.
pub fn Plan.opening_lots(self) -> List<Stock> {
  spec skipped = opening_months - result.size
  claim skipped >= 0 and every i in 0..skipped { @opening[i] == Purchase {} }
  claim every i, lot in result { lot == @opening[skipped + i].as_stock() }

  oldest = @opening.find_where(bought => bought != Purchase {}) else opening_months
  @opening[oldest..].map(bought => bought.as_stock())
}

// The books that the plan's first month goes on from.
pub fn Plan.start(self) -> Month {
  claim result.opens_with(@opening_lots(), @terms.life)

  // An entry is handed on whole if its life reaches into the plan, and otherwise not at all.
  claim every credit: Credit {
    every age in 0..opening_months {
      result.account(credit).left_of(age)
        == if age + 1 < @terms.life {
          @opening[opening_months - 1 - age].weight_of(credit)
        } else {
          0
        }
    }
  }

  Month.before_plan(@opening_lots(), @terms.life)
}

pub fn Plan.periods(self) -> List<Period> {
  claim result.size == @purchases.size
  claim every m, period in result {
    period.bought == @purchases[m].as_stock() and period.orders.size == @products.size
  }

  claim every m, period in result {
    every p, order in period.orders {
      order.recipe == @products[p].recipe and order.planned == @products[p].sales[m]
    }
  }

  List.filled_by(@purchases.size, m => {
    orders = @products.map(product => Order { recipe: product.recipe, planned: product.sales[m] })
    Period { bought: @purchases[m].as_stock(), orders }
  })
}

pub fn Plan.set_purchase(edit self, month: Size, weight: Entry, credit: Credit = :beans) {
  spec were = old @purchases
  claim identical(self, Plan {
    ..old self,
    purchases: were.with_item_at(month, were[month].with_weight(credit, weight)),
  })

  @purchases[month] = @purchases[month].with_weight(credit, weight)
}

// Returns false, and changes nothing, unless the date is in the 120 months before the plan.
pub fn Plan.set_opening(edit self, date: YearMonth, weight: Entry, credit: Credit) -> Bool {
  spec were = old @opening
  spec at = (old @number_of(date)) + opening_months
  claim result == (@first_year - 10 <= date.year < @first_year)
  claim if result {
    identical(self, Plan {
      ..old self,
      opening: were.with_item_at(at, were[at].with_weight(credit, weight)),
    })
  } else {
    identical(self, old self)
  }

  position = @date_of(-opening_months).months_until(date)
  if not (0 <= position < opening_months) { return false }
  @opening[position] = @opening[position].with_weight(credit, weight)
  true
}

// Whether this is `earlier` with the same or more beans in each month, and no other change.
pub spec fn Plan.only_adds_beans_to(self, earlier: Plan) -> Bool {
  @first_year == earlier.first_year
    and @opening == earlier.opening
    and identical(@products, earlier.products)
    and @terms == earlier.terms
    and @purchases.size == earlier.purchases.size
    and every m, bought in @purchases {
      bought.beans >= earlier.purchases[m].beans
        and bought == Purchase { ..earlier.purchases[m], beans: bought.beans }
    }
}

// Returns false, and changes nothing, if that would take a month's purchase over the limit.
pub fn Plan.buy_more(edit self, extras: [Weight]) -> Bool {
  require extras.size == @purchases.size
  claim result == every m, bought in old @purchases { bought.beans + extras[m] <= max_entry }
  claim every m, bought in @purchases {
    bought.beans == (old @purchases)[m].beans + if result { extras[m] } else { 0 }
  }

  claim @only_adds_beans_to(old self)

  for m, extra in extras {
    if extra > max_entry - @purchases[m].beans { return false }
  }

  for m, extra in extras { @purchases[m].beans += extra }
  true
}

pub fn Plan.set_sale(edit self, product: Size, month: Size, planned: Entry) {
  claim @only_sets_sale(product, month, planned, old self)

  @products[product].sales[month] = planned
}

// Whether this is `earlier` with one sale set to `planned`, and no other change.
pub spec fn Plan.only_sets_sale(
  self,
  product: Size,
  month: Size,
  planned: Kg,
  earlier: Plan,
) -> Bool {
  product < earlier.products.size
    and @changes_only(product, earlier)
    and @products[product].name == earlier.products[product].name
    and @products[product].recipe == earlier.products[product].recipe
    and every m, weight in @products[product].sales {
      weight == if m == month { planned } else { earlier.products[product].sales[m] }
    }
}

pub fn Plan.can_add_product(self) -> Bool { @products.size < max_products }

pub fn Plan.add_product(edit self, name: Name, recipe: Recipe) {
  require @can_add_product()
  claim @keeps_all_but_products_of(old self)
  claim @products.size == old @products.size + 1
  spec last = old @products.size
  claim identical(@products[..last], old @products)
  claim @products[last].name == name and @products[last].recipe == recipe
  claim every planned in @products[last].sales { planned == 0 }

  if @position_of(name) is not none { panic("a product already has this name") }
  @products.push(Product { name, recipe, sales: empty_months(@purchases.size) })
}

// Returns false, and changes nothing, if another product has that name.
pub fn Plan.rename_product(edit self, product: Size, name: Name) -> Bool {
  require product < @products.size
  claim result == every p, other in old @products { p == product or other.name != name }
  claim @changes_only(product, old self)
  claim if result {
    identical(@products[product], Product { ..old @products[product], name })
  } else {
    identical(self, old self)
  }

  if @position_of(name) is some(holder) { return holder == product }
  @products[product].name = name
  true
}

pub fn Plan.set_recipe(edit self, product: Size, recipe: Recipe) {
  claim @changes_only(product, old self)
  claim identical(@products[product], Product { ..old @products[product], recipe })

  @products[product].recipe = recipe
}

// Each of the two takes its name, recipe and sales with it.
pub fn Plan.swap_products(edit self, a: Size, b: Size) {
  spec were = old @products
  claim @keeps_all_but_products_of(old self)
  claim identical(@products, were.with_item_at(a, were[b]).with_item_at(b, were[a]))

  @products.swap(a, b)
}

pub fn Plan.remove_product(edit self, product: Size) {
  claim @keeps_all_but_products_of(old self)
  claim identical(@products, (old @products).without(product))

  _ = @products.remove(product)
}

spec fn Plan.keeps_all_but_products_of(self, earlier: Plan) -> Bool {
  @first_year == earlier.first_year
    and @opening == earlier.opening
    and @purchases == earlier.purchases
    and @terms == earlier.terms
}

spec fn Plan.changes_only(self, product: Size, earlier: Plan) -> Bool {
  @keeps_all_but_products_of(earlier)
    and @products.size == earlier.products.size
    and every p, other in @products { p == product or identical(other, earlier.products[p]) }
}

// A name for a product that's about to be added.
pub fn Plan.unused_name(self) -> Name {
  claim every product in @products { product.name != result }

  var number = @products.size + 1
  while @position_of("Product {number}") is not none { number += 1 }
  "Product {number}"
}

pub fn Plan.can_add_year_after(self) -> Bool {
  @purchases.size < 12 * max_years and @last_year() < latest_year
}

pub fn Plan.can_add_year_before(self) -> Bool {
  @purchases.size < 12 * max_years and @first_year > earliest_year
}

pub fn Plan.add_year_after(edit self) {
  require @can_add_year_after()
  claim @first_year == old @first_year and @last_year() == old @last_year() + 1
  claim @opening == old @opening
  claim @keeps_figures_of(old self)

  @purchases.append(no_purchases(12))
  for edit product in @products { product.sales.append(empty_months(12)) }
}

// The opening entries of that year become its purchases, and the older ones stay.
pub fn Plan.add_year_before(edit self) {
  require @can_add_year_before()
  claim @first_year == old @first_year - 1 and @last_year() == old @last_year()
  claim @keeps_figures_of(old self)
  claim @goes_on_as(old self)
  claim every product in @products {
    every m in 0..12 { product.sales[m] == 0 }
  }

  claim every month in -opening_months - 12..0 { @dated(month + 12) == (old self).dated(month) }

  @first_year -= 1
  @purchases = @opening[opening_months - 12..] + @purchases
  @opening = no_purchases(12) + @opening[..opening_months - 12]
  for edit product in @products { product.sales = empty_months(12) + product.sales }
}

pub fn Plan.remove_last_year(edit self) {
  require @purchases.size > 12
  claim @first_year == old @first_year and @last_year() == old @last_year() - 1
  claim @opening == old @opening
  claim @keeps_figures_of(old self)

  kept = @purchases.size - 12
  @purchases.truncate(kept)
  for edit product in @products { product.sales.truncate(kept) }
}

// `carried` takes the place of the opening balance. years.stet works out what that has to be.
pub fn Plan.remove_first_year(edit self, carried: [Purchase]) {
  require @purchases.size > 12 and carried.size == opening_months
  claim @opening == carried and (old self).goes_on_as(self)
  claim @first_year == old @first_year + 1 and @last_year() == old @last_year()
  claim @keeps_figures_of(old self)

  @first_year += 1
  @opening = carried
  @purchases.remove_range(0, 12)
  for edit product in @products { product.sales.remove_range(0, 12) }
}
