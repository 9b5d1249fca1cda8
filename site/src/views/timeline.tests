import test_tabs { BrowserTab, css }
import ../driver { open_sample, row }

with test_tabs

// The heights of a month's four bars: claimed, overdrawn, beans left and beans expired.
fn heights(tab: BrowserTab, month: Str) -> List<Text> {
  ["claimed", "short", "left", "expired"].map(bar => {
    style = tab.attribute(css("[aria-label='{month}'] .{bar}"), "style") else ""
    style.replace("height:", "").replace(";", "").trim()
  })
}

test "the bars are drawn against the busiest month and the largest credit" {
  tab = open_sample()
  expect tab.texts(css(".timeline small")) == ["up to 450 kg", "up to 1’100 kg"]
  expect heights(tab, "February 2027") == ["22.2%", "0%", "100%", "0%"]
  expect heights(tab, "March 2027") == ["93.3%", "0%", "36.4%", "36.4%"]
  expect heights(tab, "April 2027") == ["88.9%", "11.1%", "0%", "0%"]
  expect heights(tab, "February 2028") == ["0%", "0%", "0%", "22.7%"]
}

test "a month's tip gives its figures" {
  tab = open_sample()
  expect tab.attribute("March 2027", "data-tip")
    == "March 2027: 420 kg of 420 kg may carry the claim. 400 kg of bean credit is left, after 400 kg expires."
  expect tab.attribute("April 2027", "data-tip")
    == "April 2027: 400 kg of 450 kg may carry the claim. 0 kg of bean credit is left."
}

test "a click on a month goes to its purchase, ready to type" {
  tab = open_sample()
  tab.click("March 2028")
  tab.press("9")
  tab.press("enter")
  expect row(tab, "Beans bought") == "– – 9.0 – – – – – – – – – 9.0"
}
