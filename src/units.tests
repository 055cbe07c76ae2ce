// Reads a number such as 1.25G.
fn number_in(text: Str) -> i128 {
  power = "kMGTPE".find(text[text.size - 1]) else return text.to_int() else panic("not a number")
  (whole, fraction) = text[..text.size - 1].cut('.')
  thousandths = "{whole}{(fraction else "").pad_end(3, '0')}".to_int() else panic("not a number")
  i128(thousandths) * 1000.pow(power)
}

test "a shortened range holds its rate, and is at most 1% wide" (rate: u64) {
  text = range_text(Range { low: rate, high: rate })
  (low, some(high)) = text.cut_text("..") else panic("not a range")
  expect number_in(low) <= rate <= number_in(high)
  expect 100 * (number_in(high) - number_in(low)) <= rate
}
