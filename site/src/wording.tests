test "weights are written with Swiss thousands" {
  expect figure(1_234_567.8) == "1’234’567.8" and figure(0) == "0.0"
  expect kg(12_000) == "12’000 kg" and kg(0.5) == "0.5 kg"
  expect percent(47.5) == "47.5%" and percent(100) == "100%"
}

test "a number is read however its thousands are marked" {
  expect read_tenths(each("12000.5", " 12'000.5", "12’000.50", "12,000.5", "12 000,5")) == 120_005
  expect read_tenths("1,200") == 12_000 and read_tenths("1,2") == 12 and read_tenths(".5") == 5
}

test "what would have to be rounded or guessed is refused" {
  expect read_tenths(each("1.25", "1.200", "0,500", "1'2", "1.2.3", "12.000,5")) is none
  expect read_tenths(each("", ".", "-3", "1e3", "ten", "9999999999999999999")) is none
}

test "what's written reads back" (tenths: u32) {
  expect read_tenths(figure(Kg.units(tenths))) == Int(tenths)
}

test "no text makes the reader panic" (text: Text) { expect (read_tenths(text) else 0) >= 0 }
