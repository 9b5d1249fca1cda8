test "weights are written with Swiss thousands" {
  expect figure(1_234_567.8) == "1’234’567.8" and figure(0) == "0.0"
  expect kg(12_000) == "12’000 kg" and kg(0.5) == "0.5 kg"
  expect percent(47.5) == "47.5%" and percent(100) == "100%"
}

test "a number is read however its thousands are marked" {
  expect read_tenths(each("12000.5", " 12'000.5", "12’000.50", "12,000.5", "12 000,5")) == 120_005
  expect read_tenths("1,200,000") == 12_000_000
    and read_tenths("1,2") == 12
    and read_tenths(".5") == 5
}

test "what would have to be rounded or guessed is refused" {
  expect read_tenths(
    each("1.25", "1.200", "1,200", " 250,000 ", "0,500", "1'2", "1.2.3", "12.000,5")
  ) is none
  expect read_tenths(each("", ".", "-3", "1e3", "ten", "9999999999999999999")) is none
}

test "what's written reads back" (tenths: u32) {
  expect read_tenths(figure(Kg.units(tenths))) == Int(tenths)
}

// A spreadsheet shows some grams as kilograms, with its own marks and up to three decimals.
test "a number from any spreadsheet is read at its true size, or refused" (kilos: u32, grams: u16) {
  (group_mark, decimal_mark) = each(
    ("'", "."),
    ("’", "."),
    (",", "."),
    (" ", "."),
    ("'", ","),
    ("’", ","),
    (".", ","),
    (" ", ","),
    ("\u{a0}", ","),
    ("\u{202f}", ","),
  )
  decimals = Int(grams % 1000).zero_pad(3).first_bytes(each(0..4))
  whole = Int(kilos) % each(1000, 1_000_000, 10_000_000_000)
  grouped = whole.with_commas().replace(",", group_mark)
  written = if decimals.is_empty() { grouped } else { "{grouped}{decimal_mark}{decimals}" }
  true_grams = whole * 1000 + (decimals.pad_end(3, fill: '0').to_int() else panic("not digits"))

  if read_tenths(written) is some(tenths) {
    expect tenths * 100 == true_grams
  } else {
    has_lone_comma =
      written.bytes.filter(byte => not byte.is_digit()) == "," and decimals.is_empty()
    expect has_lone_comma or decimals.size == 3 or true_grams % 100 != 0 or group_mark == "."
  }
}

test "no text makes the reader panic" (text: Text) { expect (read_tenths(text) else 0) >= 0 }
