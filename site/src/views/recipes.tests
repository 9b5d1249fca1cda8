import test_tabs { BrowserTab, css, open_tab, wait }
import ../driver {
  answers, cell, entry_field, example_answers, grid_news, grid_table, open_plan, open_sample,
  open_section, paste_on, press_keys, row, saved_plan, type_in,
}
import ../rules/plan { Plan }
import ../sample { sample_plan }

with test_tabs

fn names(tab: BrowserTab) -> List<Text> { tab.texts(css(".recipes td:first-child")) }

test "each recipe shows the beans that it takes and the powder that it leaves" {
  tab = open_section("Recipes and yields")
  expect row(tab, "Dark") == "60% 8% – 100.0 10.0"
  expect row(tab, "White") == "– 32% – 100.0 40.0"
  expect row(tab, "Drink") == "– – 25% 62.5 –"
}

test "a changed recipe changes the balance" {
  tab = open_section("Recipes and yields")

  // White now takes half the beans, so April has 50 kg to spare and May is 50 kg short.
  type_in(tab, "White", 2, "16%")
  expect tab.texts(css("#first-overdrawn .answer, #gap .answer")) == ["May 2027", "50 kg"]
}

test "a recipe with no cocoa, or more than 100%, is refused" {
  tab = open_section("Recipes and yields")
  type_in(tab, "White", 2, "0")
  expect tab.has_text(css("main"), "A recipe needs some cocoa, and at most 100% in all.")
  tab.press("escape")
  type_in(tab, "White", 1, "68.1")
  expect tab.has_text(css("main"), "A recipe needs some cocoa, and at most 100% in all.")
  tab.press("escape")
  expect row(tab, "White") == "– 32% – 100.0 40.0"
}

test "a renamed product keeps its sales, and can't take another's name" {
  tab = open_section("Recipes and yields")
  type_in(tab, "White", 0, " Dark ")
  expect tab.is_visible("There's already a product called Dark, so your entry wasn't kept.")
  type_in(tab, "White", 0, "Ivory")
  tab.click("Monthly plan")
  expect row(tab, "Ivory") == "– 100.0 – 200.0 100.0 – – – – – – – 400.0"
}

test "the product that's moved up is served first" {
  tab = open_section("Recipes and yields")
  tab.click(cell("Drink", 0))
  tab.click("Move up")
  tab.click("Move up")
  expect names(tab) == ["Drink", "Dark", "White"] and tab.is_disabled("Move up")
  tab.click(cell("Dark", 0))
  tab.click("Move down")
  tab.click("Monthly plan")
  expect tab.texts(css("td .overdrawn")) == ["100.0", "250.0"]
}

test "a removed product takes its sales with it, until that's undone" {
  tab = open_section("Recipes and yields")
  tab.click(cell("White", 0))
  tab.click("Remove White")
  expect names(tab) == ["Dark", "Drink"] and tab.texts(css("#claimed .answer")) == ["970 kg"]
  tab.click("Undo")
  expect names(tab) == ["Dark", "White", "Drink"]
    and tab.texts(css("#claimed .answer")) == ["1’370 kg"]
}

test "after a move, a removal and a new name, each product has its own recipe and sales" {
  tab = open_section("Recipes and yields")
  tab.click(cell("Dark", 0))
  tab.click("Move down")
  tab.click("Move down")
  tab.click(cell("White", 0))
  tab.click("Remove White")
  type_in(tab, "Dark", 0, "White")
  expect names(tab) == ["Drink", "White"] and row(tab, "White") == "60% 8% – 100.0 10.0"
  tab.click("Monthly plan")
  expect row(tab, "Drink") == "– – 120.0 – – – – – – – – – 120.0"
  expect row(tab, "White") == "200.0 – 300.0 250.0 – – – – – – – 100.0 850.0"
}

test "an open entry follows its product when another tab moves it" {
  first = open_sample()
  first.double_click(cell("Drink", 1))
  first.type(entry_field, "7")
  second = open_tab("/")
  second.click("Recipes and yields")
  second.click(cell("Drink", 0))
  second.click("Move up")
  first.press("enter")
  expect row(first, "Drink") == "7.0 – 120.0 – – – – – – – – – 127.0"
  expect row(first, "White") == "– 100.0 – 200.0 100.0 – – – – – – – 400.0"
}

test "a new product's name is ready to be typed" {
  tab = open_section("Recipes and yields", plan: Plan.blank(2027))
  tab.click("Add a product")
  expect tab.is_focused(entry_field)
  tab.type(entry_field, "Product 2")
  tab.click("Add a product")
  tab.press("enter")
  expect names(tab) == ["Product 2", "Product 3"]
}

test "a plan has forty products at most, and new ones change no answer" {
  set_time_limit(120s)
  tab = open_tab("/")
  tab.click("Recipes and yields")
  for _ in 0..35 {
    tab.click("Add a product")
    tab.press("enter")
  }

  expect names(tab).last() == "Product 40" and row(tab, "Product 40") == "60% 10% – 99.8 11.5"
  expect tab.is_disabled("Add a product") and answers(tab) == example_answers
}

test "an entry doesn't undo what another tab did to the same recipe meanwhile" {
  first = open_section("Recipes and yields")
  first.double_click(cell("Dark", 1))
  first.type(entry_field, "50")
  second = open_tab("/")
  second.click("Recipes and yields")
  type_in(second, "Dark", 2, "16")
  first.press("enter")
  expect row(second, "Dark") == "60% 16% – 125.0 20.0"
  expect first.is_visible("The recipe for Dark changed while you typed, so your entry wasn't kept.")
}

test "a product is added while a refused entry is open" {
  tab = open_section("Recipes and yields")
  type_in(tab, "Dark", 1, "lots")
  tab.click("Add a product")
  tab.type(entry_field, "Milk")
  tab.press("enter")
  expect names(tab) == ["Dark", "White", "Drink", "Milk"]
}

test "a double click on Remove removes one product" {
  tab = open_section("Recipes and yields")
  tab.click(cell("Dark", 0))
  tab.double_click("Remove Dark")
  expect names(tab) == ["White", "Drink"]
}

test "wherever a double click on Remove lands, the other products stay, in their order" {
  set_time_limit(5m)
  var plan = sample_plan()
  expect plan.rename_product(0, "Grand cru, single estate")
  tab = open_plan(plan)
  tab.resize(1280, 1200)
  tab.click("Recipes and yields")
  (were, product) = (names(tab), each(0..3))
  tab.click(cell(were[product], 0))

  button = tab.bounding_box(css(".remove"))
  tab.point_at(css(".remove"), button.width * each(0.2, 0.9), button.height / 2.0)
  tab.double_click(css(".remove"))
  expect names(tab) == were.filter(name => name != were[product])

  // The next one can be removed on purpose.
  wait(1s)
  tab.click(css(".remove"))
  expect names(tab).size == 1
}

test "Remove takes the product whose new name is still being typed" {
  tab = open_section("Recipes and yields")
  tab.double_click(cell("White", 0))
  tab.type(entry_field, "Ivory")
  tab.click(css(".remove"))
  expect names(tab) == ["Dark", "Drink"]
}

test "a spreadsheet's no-break space doesn't make a name new, or a blank one allowed" {
  tab = open_section("Recipes and yields")
  type_in(tab, "White", 0, "Dark\u{a0}")
  expect tab.is_visible("There's already a product called Dark, so your entry wasn't kept.")
  type_in(tab, "White", 0, "\u{feff}\u{a0}")
  expect tab.is_visible("Product: This can't be blank.")
  tab.press("escape")
  expect names(tab) == ["Dark", "White", "Drink"]
}

test "percentages are pasted as a French spreadsheet writes them" {
  tab = open_section("Recipes and yields")
  tab.click(cell("Dark", 1))
  tab.paste(grid_table, "50,0\u{a0}%\t16\u{202f}%")
  expect row(tab, "Dark") == "50% 16% – 112.5 20.0"
}

test "a saved product whose name differs from another's only by a space takes a new recipe" {
  var plan = sample_plan()
  expect plan.rename_product(1, "Dark\u{a0}")
  tab = open_section("Recipes and yields", plan: plan)
  tab.click(css(".recipes td", text: "32%"))
  tab.paste(grid_table, "16")
  expect tab.texts(css(".recipes td:nth-child(3)")) == ["8%", "16%", "–"]
}

test "an entry that Undo has overtaken is refused, and no other tab is blamed" {
  tab = open_section("Recipes and yields")
  type_in(tab, "Dark", 2, "9")
  type_in(tab, "Dark", 1, "99")
  tab.click("Undo")
  tab.type(entry_field, "50")
  tab.press("enter")
  expect row(tab, "Dark") == "60% 8% – 100.0 10.0"
  expect tab.is_visible("The recipe for Dark changed while you typed, so your entry wasn't kept.")
}

test "pasting Milk and Dark over Dark and White doesn't hand White's sales to Dark" {
  tab = open_section("Recipes and yields")
  paste_on(tab, "Dark", 0, ["Milk | 14 | 24 | 0", "Dark | 60 | 8 | 0"])
  expect saved_plan(tab) == sample_plan() and tab.is_disabled("Undo")
  expect tab.has_text(css(".toast"), "There's already a product called Dark")
  expect tab.texts(grid_news) == [""]
}

test "whatever names are pasted, none moves to another's sales, and only new ones rename" {
  set_time_limit(5m)
  var plan = sample_plan()
  expect plan.rename_product(2, " Drink ")
  tab = open_section("Recipes and yields", plan: plan)
  (were, choices) = (["Dark", "White", "Drink"], ["Dark", "White\u{a0}", "Drink", "Milk", "Ivory"])
  top = each(0..2)
  for first in choices {
    for second in choices {
      wait(1m)
      paste_on(tab, were[top], 0, ["{first} | 14 | 24", "{second} | 15 | 25"])
      wanted = [first, second].map(name => name.replace("\u{a0}", ""))
      var refused = List<Text>()
      for line, name in wanted {
        if (were.has(name) and name != were[top + line]) or wanted[..line].has(name) {
          refused.push(name)
        }
      }

      if refused.is_empty() {
        expect names(tab)[top..top + 2] == wanted
        expect saved_plan(tab).products.map(it => it.sales) == plan.products.map(it => it.sales)
        expect tab.has_text(grid_news, "Changed")
        tab.click("Undo")
      } else {
        expect refused.any(name => tab.has_text(css(".toast"), "called {name},"))
        expect tab.texts(grid_news) == [""]
      }

      expect saved_plan(tab) == plan and tab.is_disabled("Undo")
    }
  }
}

test "the same product moves each time, though its cell was never clicked" {
  tab = open_tab("/")
  tab.click("Recipes and yields")
  for _ in 0..4 { tab.click("Move down") }
  expect names(tab) == ["Lait des Alpes", "Pralinés", "Blanc vanille", "Chocolat chaud", "Noir 72%"]
  expect answers(tab) == ["354’116.8 kg", "October 2027", "41’981.9 kg", "21’928.7 kg"]

  tab.click("Add a product")
  tab.type(entry_field, "Truffes")
  tab.press("enter")
  for _ in 0..3 { tab.click("Move up") }
  expect names(tab)[1..4] == ["Pralinés", "Truffes", "Blanc vanille"]
  expect tab.texts(css(".recipes td[aria-selected=true]")) == ["Truffes"]
}

type Arrival =
  | untouched
  | clicked
  | by_keys
  | added
  | renamed
  | still_being_named
  | pasted
  | after_removal
  | after_undo
  | after_new_plan

test "a move takes the current product one place with all that's its own, and it stays current" {
  set_time_limit(5m)
  tab = open_section("Recipes and yields")
  arrival = Arrival.all[each(0..Arrival.all.size)]
  if arrival is not :untouched { tab.click(cell("White", 0)) }
  match arrival {
    :untouched | :clicked => {}
    :by_keys => press_keys(tab, "<down><right>")
    :added => tab.click("Add a product")
    :renamed => press_keys(tab, "Ivory<tab>")
    :still_being_named => press_keys(tab, "Ivory")
    :pasted => tab.paste(grid_table, "Ivory")
    :after_removal => tab.click("Remove White")
    :after_undo => press_keys(tab, "Ivory<enter><up><ctrl+z>")
    :after_new_plan => for button in ["New", "The example", "Replace"] { tab.click(button) }
  }

  current = css(".recipes tr:has(td[aria-selected=true])")
  var place = (tab.attribute(current, "aria-rowindex")?.to_int() else panic("none is current")) - 2
  var expected = saved_plan(tab)
  if arrival is :still_being_named { expect expected.rename_product(place, "Ivory") }
  for step in [-1, -1, -1, 1, 1, 1, -1] {
    button = if step < 0 { "Move up" } else { "Move down" }
    expect tab.is_enabled(button) == (0 <= place + step < expected.products.size)
    if tab.is_disabled(button) { continue }
    wait(1s)
    tab.click(button)
    expected.swap_products(place, place + step)
    place += step
    expect saved_plan(tab) == expected and tab.attribute(current, "aria-rowindex") == "{place + 2}"
  }
}

test "Move down stays under the pointer, though its product leaves the window" {
  tab = open_tab("/")
  tab.resize(1280, 720)
  tab.click("Recipes and yields")
  tab.hover("Move down")
  tab.scroll_by("Move down", 0.0, tab.bounding_box("Move down").y - 640.0)
  wait(1s)
  before = tab.bounding_box("Move down")
  for _ in 0..4 {
    tab.click("Move down")
    expect tab.bounding_box("Move down") == before
  }

  expect tab.bounding_box(cell("Noir 72%", 0)).y > 720.0
}
