// How numbers and months are written and read. Thousands are marked the Swiss way, as in 12’000.5,
// which nobody can take for a decimal mark.
import time { YearMonth }
import unicode
import ./rules/amounts { Kg, Percent }
import ./rules/month { Credit }

pub const month_names: List<Text> = [
  "January", "February", "March", "April", "May", "June",
  "July", "August", "September", "October", "November", "December",
]

pub fn short_name(month_of_year: Size) -> Text { month_names[month_of_year].first_bytes(3) }
pub fn long_month(date: YearMonth) -> Text { "{month_names[date.month - 1]} {date.year}" }
pub fn short_month(date: YearMonth) -> Text { "{short_name(date.month - 1)} {date.year}" }

pub fn thousands(number: Int) -> Text { number.with_commas().replace(",", "’") }

// Always has its decimal, so that a column of them lines up.
pub fn figure(weight: Kg) -> Text { "{thousands(weight.units / 10)}.{weight.units % 10}" }

pub fn kg(weight: Kg) -> Text { "{without_zero(figure(weight))} kg" }
pub fn percent(share: Percent) -> Text { "{without_zero("{share}")}%" }
pub fn without_zero(number: Str) -> Text { number.strip_suffix(".0") else number }

// As in "5 kg of beans and 2 kg of powder", which leaves out each credit that weighs nothing.
pub fn credits(weight_of: fn(Credit) -> Kg) -> Text? {
  var parts = Credit.all
    .filter(credit => weight_of(credit) > 0)
    .map(credit => "{kg(weight_of(credit))} of {credit.noun}")
  last = try parts.pop()
  if parts.is_empty() { last } else { "{parts.join(", ")} and {last}" }
}

// Reads a number that has at most one decimal, as it's typed or pasted from a spreadsheet, and
// returns it in tenths. Anything that would have to be rounded or guessed is refused.
pub fn read_tenths(typed: Str) -> Int? {
  var text: Text = unicode.trim(typed)
  for mark in ["’", " ", "\u{a0}", "\u{202f}"] { text = text.replace(mark, "'") }
  (whole, decimals) = split_decimals(text)
  tenth = match decimals.bytes {
    [] => 0
    [digit] | [digit, '0'] => try digit.to_digit(10)
    else => return none
  }

  if whole.is_empty() {
    return if decimals.is_empty() { none } else { Int(tenth) }
  }

  try (try read_grouped(whole)).checked_mul(10)?.checked_add(tenth)
}

// The sign after a percentage is optional.
pub fn read_percent(typed: Str) -> Percent? {
  Percent.units(try read_tenths(unicode.trim(typed).strip_suffix("%") else typed))
}

// With no point, a lone comma is a decimal mark. So 250,000 has three decimals, and is refused as
// 250.000 is, since either could mean 250 or a thousand times that.
fn split_decimals(text: Str) -> (Str, Str) {
  if text.cut('.') is (whole, some(decimals)) { return (whole, decimals) }
  if text.cut(',') is (whole, some(decimals)) and not decimals.has(',') { return (whole, decimals) }
  (text, "")
}

fn read_grouped(text: Str) -> Int? {
  // A number has one kind of thousands mark, so 1’200,000.5 is a mistake.
  if text.has(',') and text.has('\'') { return none }

  marked = text.replace(",", "'")
  groups = marked.split('\'').list()
  if groups.size > 1 {
    is_grouped = 1 <= groups[0].size <= 3 and groups[1..].all(group => group.size == 3)
    if not is_grouped or marked.starts_with("0") { return none }
  }

  marked.replace("'", "").parse_digits(10)
}
