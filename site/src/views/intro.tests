import test_tabs { css, open_tab }
import ../driver { cell, entry_field, open_sample, open_saved, row, storage_key, type_in }

with test_tabs

test "a newcomer goes from the example to a first answer of their own" {
  tab = open_tab("/")
  tab.click("start a blank plan")
  type_in(tab, "Beans bought", 1, "1000")
  tab.click("add your first product")
  tab.type(entry_field, "Noir")
  tab.press("enter")
  tab.click("Monthly plan")
  type_in(tab, "Noir", 2, "1200")

  // The beans give 820 kg of ground cocoa. 1’003.1 kg of Noir take 601.9 kg of it, and 100.4 kg of
  // butter from 218.3 kg more, which is too much. 1’003 kg take 601.8 and 218.1.
  expect row(tab, "May carry the claim") == "– 1’003.0 – – – – – – – – – – 1’003.0"
  expect tab.has_text(css(".intro"), "Your plan is saved in this browser")
}

test "a saved plan that can't be read is owned up to" {
  tab = open_saved("\{\"first_year\":")
  expect tab.has_text(css(".alert"), "couldn't be read") and tab.is_visible("Noir 72%")
  type_in(tab, "Beans bought", 2, "5")
  expect tab.texts(cell("Beans bought", 2)) == ["5.0"]
  expect tab.stored(:local, "{storage_key}.unread") == "\{\"first_year\":"
}

test "when storage is full, the page says so and keeps working" {
  tab = open_sample()
  tab.set_storage_full(true)
  type_in(tab, "Drink", 1, "1")
  expect tab.is_visible("This browser isn't saving your plan, so download it.")
  expect row(tab, "Drink") == "1.0 – 120.0 – – – – – – – – – 121.0"
  type_in(tab, "Drink", 2, "2")
  tab.set_storage_full(false)
  type_in(tab, "Drink", 4, "4")
  tab.reload()
  expect row(tab, "Drink") == "1.0 2.0 120.0 4.0 – – – – – – – – 127.0"
}

test "the guide opens and closes" {
  tab = open_sample()
  tab.click("How it works")
  expect tab.is_visible(css("dialog h2", text: "How the balance works"))
  tab.click("Close")
  expect tab.count(css("dialog h2")) == 0
}
