import json

test "a decimal is a JSON number with no exponent" {
  var texts: List<Text> = [""]
  for _ in 0..5 {
    texts = texts.flat_map(text => "-+.,01e ".char_list().map(c => "{text}{c}"))
    for text in texts {
      is_number = json.try_decode<F64>(text) is not none
      expect is_at_most(text, text) == (is_number and not text.has('e') and not text.has(' '))
    }
  }
}

test "what isn't a decimal is neither above nor below one" {
  text = each("", "1E1", "1\n", "0x1", "1_0", "١", "NaN", "Infinity")
  expect not is_at_most(text, "100") and not is_at_most("-100", text)
}

// Writes a count of hundredths, with more zeros at the end or with none.
fn written(hundredths: Int, is_padded: Bool) -> Text {
  text = decimal.text(hundredths, 2)
  if is_padded { text + "00" } else { text.without_trailing_zeros() }
}

test "decimals compare as their numbers do, however they end" (a: i16, b: i16, is_padded: Bool) {
  other = each(Int(b), Int(a) - 1, Int(a), Int(a) + 1, Int(a) * 10, -Int(a))
  expect is_at_most(written(a, is_padded), written(other, false)) == (a <= other)
}

test "the last of 200 bytes counts" {
  (nines, zeros) = ("9".repeat(196), "0".repeat(196))
  rising: List<Text> = [
    "-{nines}999",
    "-{nines}998",
    "-1.{zeros}1",
    "-1",
    "-0.{zeros}1",
    "0",
    "0.{zeros}01",
    "0.{zeros}1",
    "0.{nines}99",
    "1",
    "{nines}999",
    "1{zeros}000",
    "1{zeros}001",
  ]

  for i, a in rising {
    for j, b in rising { expect is_at_most(a, b) == (i <= j) }
  }
}

expect is_at_most("0", "-0") and is_at_most("-0.0", "0") and is_at_most("0.00", "-0.0")
