fn change_between(before: Str, after: Str) -> Change { compare(of(before), of(after)).change() }

test "lines are counted as added or lost" {
  expect change_between("a\nb\n", "a\nb\nc\nd\n") == Change { added: 2 }
  expect change_between("a\nb\nc", "b") == Change { lost: 2 }
  expect change_between("hem 2cm", "hem 3cm") == Change { added: 1, lost: 1 }
}

test "each copy of a line counts" {
  expect change_between("a\na\na\n", "a\n") == Change { lost: 2 }
}

test "moving or respacing lines loses nothing" {
  expect change_between("a\nb\n", "\u{feff}b\r\n\r\n  a") == Change {}
}

test "a save of nothing but space has no lines" {
  expect of(each("", "\n\n", " \t\r\n", "\u{feff}")).is_empty()
}

test "the text size is in bytes, without line ends, a byte order mark or the space around lines" {
  expect measure("\u{feff} a b\t\r\n\n\u{3000}é\u{a0}\ra b").text_size == 8
  expect measure(each("", " \n", "\u{feff}", "\u{200b}")).text_size == 0
}

type Word = dart | hem | notch

test "agrees with crossing lines off one at a time" (before: List<Word>, after: List<Word>) {
  var unmatched = copy after, lost = 0
  for word in before {
    if unmatched.find(word) is some(at) { _ = unmatched.remove(at) } else { lost += 1 }
  }

  expect change_between(
    before.map(word => word.name).join("\n"),
    after.map(word => word.name).join("\n"),
  ) == Change { added: unmatched.size, lost }
}
