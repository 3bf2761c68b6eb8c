// Names for a row of identical beams.

pub type Count = Int where 1 <= it <= 50, "Add from 1 to 50 beams at a time."

// Counts on from the number that the first name ends in. A name with no number gets one.
pub fn names(first: Str, count: Count) -> List<Text> {
  name = first.trim()
  if count == 1 { return [name] }

  digits_from = (name.bytes.find_last_where(byte => not byte.is_digit()) else -1) + 1
  (stem, digits) = (name[..digits_from], name[digits_from..])
  start = digits.to_int() else return List.filled_by(count, index => "{name} {index + 1}")
  List.filled_by(count, index => stem + "{i128(start) + index}".pad_start(digits.size, fill: '0'))
}

expect names(" Ridge ", 1) == ["Ridge"]
expect names("D9", 3) == ["D9", "D10", "D11"]
expect names("EG-08", 3) == ["EG-08", "EG-09", "EG-10"]
expect names("Fuß", 2) == ["Fuß 1", "Fuß 2"]
expect names("9223372036854775807", 2) == ["9223372036854775807", "9223372036854775808"]
