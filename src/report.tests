fn has_ungrouped_count(text: Str) -> Bool {
  unicode.split_where(text, c => not c.is_digit()).any(digits => digits.size > 3)
}

test "whatever a label says, its counts are grouped" (reason: Reason) {
  expect not has_ungrouped_count(label(reason))
}
