import test_tabs { BrowserTab, css, open_blank_tab }
import ../driver { cell, type_in }

with test_tabs

const broken = `{"first_year":2027,`

fn open_broken() -> BrowserTab {
  tab = open_blank_tab()
  tab.store(:local, "cocoa-plan", broken)
  tab.visit("/")
  tab
}

test "a plan that's set aside outlasts an entry and a reload, until it's discarded" {
  tab = open_broken()
  type_in(tab, "Noir 72%", 1, "5")
  tab.reload()
  expect tab.has_text(css(".alert"), "set aside")
  tab.click("Download it")
  expect tab.downloads().map(file => file.text()) == [broken]
  tab.click("Discard it")
  expect tab.count(css(".alert")) == 0
  tab.reload()
  expect tab.count(css(".alert")) == 0 and tab.texts(cell("Noir 72%", 1)) == ["5.0"]
}
