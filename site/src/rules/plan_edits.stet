// The changes that can be made to a plan, each with a claim of what it leaves alone.
part of plan

pub fn Plan.set_purchase(edit self, month: Size, weight: Entry, credit: Credit) {
  spec were = old @purchases
  claim identical(self, Plan {
    ..old self,
    purchases: were.with_item_at(month, were[month].with_weight(credit, weight)),
  })

  @purchases[month] = @purchases[month].with_weight(credit, weight)
}

// Returns false, and changes nothing, unless the date is in the 120 months before the plan.
pub fn Plan.set_opening(edit self, date: YearMonth, weight: Entry, credit: Credit) -> Bool {
  spec were = old @opening
  spec at = (old @number_of(date)) + opening_months
  claim result == (@first_year - 10 <= date.year < @first_year)
  claim if result {
    identical(self, Plan {
      ..old self,
      opening: were.with_item_at(at, were[at].with_weight(credit, weight)),
    })
  } else {
    identical(self, old self)
  }

  position = @date_of(-opening_months).months_until(date)
  if not (0 <= position < opening_months) { return false }
  @opening[position] = @opening[position].with_weight(credit, weight)
  true
}

// Returns false, and changes nothing, if that would take a month's purchase over the limit.
pub fn Plan.buy_more(edit self, extras: [Weight]) -> Bool {
  require extras.size == @purchases.size
  claim result == every m, bought in old @purchases { bought.beans + extras[m] <= max_entry }
  claim every m, bought in @purchases {
    bought.beans == (old @purchases)[m].beans + if result { extras[m] } else { 0 }
  }

  claim @only_adds_beans_to(old self)

  for m, extra in extras {
    if extra > max_entry - @purchases[m].beans { return false }
  }

  for m, extra in extras { @purchases[m].beans += extra }
  true
}

pub fn Plan.set_sale(edit self, product: Size, month: Size, planned: Entry) {
  claim @only_sets_sale(product, month, planned, old self)

  @products[product].sales[month] = planned
}

pub fn Plan.can_add_product(self) -> Bool { @products.size < max_products }

pub fn Plan.add_product(edit self, name: Name, recipe: Recipe) {
  require @can_add_product()
  claim @keeps_all_but_products_of(old self)
  claim @products.size == old @products.size + 1
  spec last = old @products.size
  claim identical(@products[..last], old @products)
  claim @products[last].name == name and @products[last].recipe == recipe
  claim every planned in @products[last].sales { planned == 0 }

  if @position_of(name) is not none { panic("a product already has this name") }
  @products.push(Product { name, recipe, sales: empty_months(@purchases.size) })
}

// Returns false, and changes nothing, if another product has that name.
pub fn Plan.rename_product(edit self, product: Size, name: Name) -> Bool {
  require product < @products.size
  claim result == every p, other in old @products { p == product or other.name != name }
  claim @changes_only(product, old self)
  claim if result {
    identical(@products[product], Product { ..old @products[product], name })
  } else {
    identical(self, old self)
  }

  if @position_of(name) is some(holder) { return holder == product }
  @products[product].name = name
  true
}

pub fn Plan.set_recipe(edit self, product: Size, recipe: Recipe) {
  claim @changes_only(product, old self)
  claim identical(@products[product], Product { ..old @products[product], recipe })

  @products[product].recipe = recipe
}

// Each of the two takes its name, recipe and sales with it.
pub fn Plan.swap_products(edit self, a: Size, b: Size) {
  spec were = old @products
  claim @keeps_all_but_products_of(old self)
  claim identical(@products, were.with_item_at(a, were[b]).with_item_at(b, were[a]))

  @products.swap(a, b)
}

pub fn Plan.remove_product(edit self, product: Size) {
  claim @keeps_all_but_products_of(old self)
  claim identical(@products, (old @products).without(product))

  _ = @products.remove(product)
}

// A name for a product that's about to be added.
pub fn Plan.unused_name(self) -> Name {
  claim every product in @products { product.name != result }

  var number = @products.size + 1
  while @position_of("Product {number}") is not none { number += 1 }
  "Product {number}"
}

pub fn Plan.can_add_year_after(self) -> Bool {
  @purchases.size < 12 * max_years and @last_year() < latest_year
}

pub fn Plan.can_add_year_before(self) -> Bool {
  @purchases.size < 12 * max_years and @first_year > earliest_year
}

pub fn Plan.add_year_after(edit self) {
  require @can_add_year_after()
  claim @first_year == old @first_year and @last_year() == old @last_year() + 1
  claim @opening == old @opening
  claim @keeps_figures_of(old self)

  @purchases.append(no_purchases(12))
  for edit product in @products { product.sales.append(empty_months(12)) }
}

// The opening entries of that year become its purchases, and the older ones stay. Only this module
// can change a plan's fields, so the change is made here. The page calls `years.with_year_before`,
// which adds the claim that the books stay the same.
pub fn Plan.add_year_before(edit self) {
  require @can_add_year_before()
  claim @first_year == old @first_year - 1 and @last_year() == old @last_year()
  claim @keeps_figures_of(old self)
  claim @goes_on_as(old self)
  claim every product in @products {
    every m in 0..12 { product.sales[m] == 0 }
  }

  claim every month in -opening_months - 12..0 { @dated(month + 12) == (old self).dated(month) }

  @first_year -= 1
  @purchases = @opening[opening_months - 12..] + @purchases
  @opening = no_purchases(12) + @opening[..opening_months - 12]
  for edit product in @products { product.sales = empty_months(12) + product.sales }
}

pub fn Plan.remove_last_year(edit self) {
  require @purchases.size > 12
  claim @first_year == old @first_year and @last_year() == old @last_year() - 1
  claim @opening == old @opening
  claim @keeps_figures_of(old self)

  kept = @purchases.size - 12
  @purchases.truncate(kept)
  for edit product in @products { product.sales.truncate(kept) }
}

// `carried` takes the place of the opening balance. years.stet works out what that has to be.
pub fn Plan.remove_first_year(edit self, carried: [Purchase]) {
  require @purchases.size > 12 and carried.size == opening_months
  claim @opening == carried and (old self).goes_on_as(self)
  claim @first_year == old @first_year + 1 and @last_year() == old @last_year()
  claim @keeps_figures_of(old self)

  @first_year += 1
  @opening = carried
  @purchases.remove_range(0, 12)
  for edit product in @products { product.sales.remove_range(0, 12) }
}
