import json
import random
import test_tabs { BrowserTab, css, wait }
import ../driver { cell, open_sample, open_saved, save_elsewhere, saved_plan, storage_key, type_in }
import ../sample { sample_plan }

with test_tabs

const broken = `{"first_year":2027,`

test "a plan that's set aside outlasts an entry and a reload, until it's discarded" {
  tab = open_saved(broken)
  type_in(tab, "Noir 72%", 1, "5")
  tab.reload()
  expect tab.has_text(css(".alert"), "set aside")
  tab.click("Download it")
  expect tab.downloads().map(file => file.text()) == [broken]
  tab.click("Discard it")
  expect tab.count(css(".alert")) == 0
  tab.reload()
  expect tab.count(css(".alert")) == 0 and tab.texts(cell("Noir 72%", 1)) == ["5.0"]
}

fn notice_button(notice: Int, position: Int) -> Text {
  css(".set-aside:nth-of-type({notice + 1}) button:nth-of-type({position})")
}

// Presses each notice's Download, and returns what that gave.
fn offered(tab: BrowserTab) -> List<Text> {
  earlier = tab.downloads().size
  for notice in 0..tab.count(css(".set-aside")) {
    wait(1s)
    tab.click(notice_button(notice, 1))
  }

  tab.downloads()[earlier..].map(file => file.text())
}

type Step = spoil | enter | reload | discard

// Other tabs or versions of the page leave texts that can't be read, among the team's own steps.
test "every text that couldn't be read is offered, exactly, until it's discarded" {
  set_time_limit(5m)
  var rng = random.new(each(1, 2, 3)), kept: List<Text> = [broken], typed: Text? = none

  // A page keeps the plan on show when the saved one is spoiled, and has the example after a
  // reload.
  var spoiled: Text? = broken
  tab = open_saved(broken)
  for turn in 1..=14 {
    texts = offered(tab)
    expect texts.sorted() == kept.sorted()
    wait(1s)
    match Step.all[rng.below(Step.all.size)] {
      :spoil => {
        // This writes over the last one, unless the page has saved since.
        kept.retain(text => text != spoiled)
        kept.push(
          ["\u{feff} é\r\n{turn}\n", json.encode(sample_plan()).first_bytes(turn)][turn % 2]
        )
        tab.store(:local, storage_key, kept[kept.size - 1])
        spoiled = kept[kept.size - 1]
      }
      :enter => {
        type_in(tab, "Beans bought", 2, "{turn}")
        typed = "{turn}.0"
        spoiled = none
      }
      :reload => {
        tab.reload()
        if spoiled is not none { typed = none }
      }
      :discard => if not texts.is_empty() {
        notice = rng.below(texts.size)
        tab.click(notice_button(notice, 2))
        kept.retain(text => text != texts[notice])
        if spoiled == texts[notice] { spoiled = none }
      }
    }

    expect tab.texts(cell("Beans bought", 2)) == [typed else "–"]
  }

  tab.reload()
  expect offered(tab).sorted() == kept.sorted()
}

test "Discard doesn't take a plan that another tab has saved since" {
  tab = open_saved(broken)
  tab.store(:local, "{storage_key}.unread", broken, is_heard: false)
  save_elsewhere(tab, sample_plan(), is_heard: false)
  tab.click("Discard it")
  expect saved_plan(tab) == sample_plan() and tab.stored_keys(:local) == [storage_key]
  expect tab.count(css(".alert")) == 0
}

test "Discard doesn't take entries that full storage had no room for" {
  tab = open_saved(broken)
  tab.set_storage_full(true)
  type_in(tab, "Noir 72%", 1, "5")
  if each(true, false) { tab.set_storage_full(false) }
  tab.click("Discard it")
  wait(1s)
  expect tab.count(css(".set-aside")) == 0 and tab.texts(cell("Noir 72%", 1)) == ["5.0"]
}

test "Discard doesn't take the plan on show, when what was saved over it can't be read" {
  tab = open_sample()
  tab.store(:local, storage_key, broken)
  is_full = each(false, true)
  tab.set_storage_full(is_full)
  tab.click("Discard it")
  if not is_full { tab.reload() }
  expect tab.count(css(".set-aside")) == 0 and tab.texts(css("#claimed .answer")) == ["1’370 kg"]
}

test "a double click on Discard discards one plan" {
  tab = open_saved(broken)
  tab.store(:local, "{storage_key}.unread", "older")
  tab.double_click(notice_button(0, 2))
  expect offered(tab).size == 1
}
