// All that the team enters. A plan covers whole calendar years, and its months count from 0,
// so those of its opening balance are negative.
import json { Json }
import time { YearMonth }
import ./amounts { Kg, Weight }
import ./month { Credit, Month, Period, Terms }
import ./processing { Cocoa, Yields }
import ./sales { Order, Recipe, Stock }

part plan_edits, plan_saved, plan_specs

// These limits keep every total within an Int, and the page quick.
pub const max_entry: Kg = 100_000_000
pub const max_years = 6
pub const max_products = 40
pub const earliest_year = 1900
pub const latest_year = 2999

// No credit lasts longer than this, so an older purchase could never count.
pub const opening_months = 120

pub type Entry = Kg where 0 <= it <= max_entry
pub type Year = Int where earliest_year <= it <= latest_year
pub type Name = Text where not it.is_blank() and it.size <= 120, "can't be blank or very long"

pub data Product { name: Name, recipe: Recipe, sales: List<Entry> }

// How much of each credit dates from one month.
pub data Purchase { beans: Entry = 0, ground: Entry = 0, butter: Entry = 0, powder: Entry = 0 }

pub fn Purchase.as_stock(self) -> Stock {
  Stock { beans: @beans, cocoa: Cocoa { ground: @ground, butter: @butter, powder: @powder } }
}

pub fn Purchase.weight_of(self, credit: Credit) -> Weight { credit.weight_in(@as_stock()) }

pub fn Purchase.with_weight(self, credit: Credit, weight: Entry) -> Purchase {
  claim every other: Credit {
    result.weight_of(other) == if other == credit { weight } else { @weight_of(other) }
  }

  match credit {
    :beans => Purchase { ..self, beans: weight }
    :ground => Purchase { ..self, ground: weight }
    :butter => Purchase { ..self, butter: weight }
    :powder => Purchase { ..self, powder: weight }
  }
}

// The opening balance has a purchase for each month before the plan, with the oldest first. When
// credit is short, the products are served in their order.
pub type Plan {
  pub readonly first_year: Year,
  pub readonly opening: List<Purchase> = no_purchases(opening_months),
  pub readonly purchases: List<Purchase>,
  pub readonly products: List<Product>,
  pub terms: Terms,
}
  claim @opening.size == opening_months
  claim 12 <= @purchases.size <= 12 * max_years and @purchases.size % 12 == 0
  claim @first_year + @purchases.size / 12 - 1 <= latest_year
  claim @products.size <= max_products
  claim every product in @products { product.sales.size == @purchases.size }
  // A product is known by its name.
  // allow(slow-guard): the claim above limits the number of products.
  claim every later in 0..@products.size {
    every earlier in 0..later { @products[earlier].name != @products[later].name }
  }

pub fn Plan.blank(year: Year) -> Plan {
  terms = Terms { yields: Yields { ground: 82, butter: 46, powder: 53 }, life: 12 }
  Plan { first_year: year, purchases: no_purchases(12), products: [], terms }
}

fn empty_months(count: Size) -> List<Entry> { List<Entry>.filled(count, 0) }
fn no_purchases(count: Size) -> List<Purchase> { List.filled(count, Purchase {}) }

pub fn Plan.years(self) -> List<Int> {
  claim result == range_list(@first_year, @last_year() + 1)

  List.filled_by(@purchases.size / 12, i => @first_year + i)
}

pub fn Plan.last_year(self) -> Int {
  claim every date: YearMonth { @covers(date) == (@first_year <= date.year <= result) }

  @first_year + @purchases.size / 12 - 1
}

// The number of a year's first month, if the plan covers that year.
pub fn Plan.january_of(self, year: Int) -> Size? {
  claim every date: YearMonth {
    if date.year == year {
      (result is not none) == @covers(date)
        and if result is some(january) { @number_of(date) == january + date.month - 1 }
    }
  }

  if @first_year <= year <= @last_year() { Size((year - @first_year) * 12) } else { none }
}

pub fn Plan.position_of(self, name: Str) -> Size? {
  claim every p, product in @products { (result == p) == (product.name == name) }
  claim if result is some(p) { p < @products.size }

  @products.find_where(product => product.name == name)
}

pub fn Plan.date_of(self, month: Int) -> YearMonth {
  claim @number_of(result) == month

  YearMonth { year: @first_year + month.floor_div(12), month: month.floor_mod(12) + 1 }
}

// The last month in which the credit from a purchase can be spent. It may be after the plan's end.
pub fn Plan.last_month_of(self, bought_in: Int) -> Int { bought_in + @terms.life - 1 }

// The opening balance from its oldest entry on. Empty months before that would only slow the books.
pub fn Plan.opening_lots(self) -> List<Stock> {
  spec skipped = opening_months - result.size
  claim skipped >= 0 and every i in 0..skipped { @opening[i] == Purchase {} }
  claim every i, lot in result { lot == @opening[skipped + i].as_stock() }

  oldest = @opening.find_where(bought => bought != Purchase {}) else opening_months
  @opening[oldest..].map(bought => bought.as_stock())
}

// The books that the plan's first month goes on from.
pub fn Plan.start(self) -> Month {
  claim result.opens_with(@opening_lots(), @terms.life)

  // An entry is handed on whole if its life reaches into the plan, and otherwise not at all.
  claim every credit: Credit {
    every age in 0..opening_months {
      result.account(credit).left_of(age)
        == if age + 1 < @terms.life {
          @opening[opening_months - 1 - age].weight_of(credit)
        } else {
          0
        }
    }
  }

  Month.before_plan(@opening_lots(), @terms.life)
}

pub fn Plan.periods(self) -> List<Period> {
  claim result.size == @purchases.size
  claim every m, period in result {
    period.bought == @purchases[m].as_stock() and period.orders.size == @products.size
  }

  claim every m, period in result {
    every p, order in period.orders {
      order.recipe == @products[p].recipe and order.planned == @products[p].sales[m]
    }
  }

  List.filled_by(@purchases.size, m => {
    orders = @products.map(product => Order { recipe: product.recipe, planned: product.sales[m] })
    Period { bought: @purchases[m].as_stock(), orders }
  })
}
