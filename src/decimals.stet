// Decimals, which are texts written as a JSON number with no exponent.
import decimal { Unbounded }

// Whether both are decimals, and the first is no greater. No digit is rounded away.
pub fn is_at_most(first: Str, second: Str) -> Bool {
  read(first) is some(a) and read(second) is some(b) and a.compare(b) <= 0
}

// The library also reads "+1", "01", "1.", ".1" and "1e1", which a controller may take another way.
fn read(text: Str) -> Unbounded? {
  (whole, fraction) = text.trim_prefix("-").cut('.')
  if not is_digits(whole) or (whole.size > 1 and whole.starts_with("0")) { return none }
  if fraction is some(places) and not is_digits(places) { return none }
  Unbounded.read(text)
}

fn is_digits(text: Str) -> Bool { not text.is_empty() and text.bytes.all(b => b.is_digit()) }
