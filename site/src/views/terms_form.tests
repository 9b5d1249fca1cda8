import test_tabs { BrowserTab, css, open_tab, wait }
import ../driver { open_section, row, saved_plan }

with test_tabs

fn enter(tab: BrowserTab, field: Str, text: Str) {
  tab.type(field, text)
  tab.press("enter")
}

test "a longer life covers April and May" {
  tab = open_section("Recipes and yields")
  expect tab.texts(css(".terms b")) == ["March 2027"]
  enter(tab, "Credits last for", "4")
  expect tab.texts(css(".terms b")) == ["April 2027"]
  expect tab.texts(css("#first-overdrawn .answer")) == ["None"]
  tab.click("Undo")
  expect tab.value("Credits last for") == "3"
}

test "a lower roasting yield takes more beans" {
  tab = open_section("Recipes and yields")
  enter(tab, "Ground cocoa from roasted beans", "62,5 %")
  expect row(tab, "Dark") == "60% 8% – 128.0 10.0"
}

test "butter can be raised before powder is lowered" {
  tab = open_section("Recipes and yields")
  enter(tab, "Butter from pressing", "64")
  expect tab.texts(css(".terms .alert")) == [
    "Butter and powder add up to 114% of what's pressed. Until that's put right, the balance uses 80%, 40%, 50% and 3 months.",
  ]
  expect row(tab, "White") == "– 32% – 100.0 40.0"
  enter(tab, "Powder from pressing", "30")
  expect tab.count(css(".terms .alert")) == 0
  expect row(tab, "White") == "– 32% – 62.5 15.0"
}

test "a field that makes no sense changes nothing" {
  set_time_limit(120s)
  tab = open_section("Recipes and yields")
  enter(tab, each("Credits last for", "Powder from pressing"), each("", "0", "121"))
  expect tab.has_text(css(".terms .alert"), "must") and tab.is_disabled("Undo")
}

test "an entry is kept when its section is left" {
  tab = open_section("Recipes and yields")
  tab.type("Credits last for", "4")
  tab.click("Monthly plan")
  expect row(tab, "Overdrawn") == "– – – – – – – – – – – – –"
}

test "entries that don't apply yet are owned up to when their section is left, and kept" {
  tab = open_section("Recipes and yields")
  enter(tab, "Credits last for", "2")
  tab.type("Butter from pressing", "52")
  tab.click("Monthly plan")
  expect tab.texts(css(".toast")) == [
    "Butter and powder add up to 102% of what's pressed. Until that's put right, the balance uses 80%, 40%, 50% and 2 months. ×",
  ]
  tab.click("Recipes and yields")
  enter(tab, "Powder from pressing", "48")
  expect row(tab, "White") == "– 32% – 77.0 29.5"
}

test "an entry is kept when its section is left by a click that doesn't take the focus" {
  tab = open_section("Recipes and yields")
  tab.type("Credits last for", "4")
  tab.fire_event("Monthly plan", "click")
  expect row(tab, "Overdrawn") == "– – – – – – – – – – – – –"
}

test "a life that's being typed isn't wiped unannounced when another tab changes a yield" {
  tab = open_section("Recipes and yields")
  tab.type("Credits last for", "12")
  other = open_tab("/")
  other.click("Recipes and yields")
  enter(other, "Butter from pressing", "30")
  tab.press("enter")
  expect tab.value("Credits last for") == "3"
  expect tab.texts(css(".toast"))
    == ["The yields or the life changed, so your entry there wasn't kept. ×"]
  expect other.count(css(".toast")) == 0
}

test "new terms say that an entry wasn't kept exactly when they wipe one that isn't in force" {
  set_time_limit(120s)
  (typed, is_lost) = each(("3", false), ("4", false), ("5", true), ("x", true))
  tab = open_section("Recipes and yields")
  enter(tab, "Credits last for", "4")
  enter(tab, "Credits last for", "3")
  tab.type("Credits last for", typed)

  // This Undo doesn't take the focus, so it comes before the entry is applied.
  tab.fire_event("Undo", "click")
  wait(3s)
  expect saved_plan(tab).terms.life == 4 and tab.has_text(css("body"), "wasn't kept") == is_lost
}
