fn keys(text: Str) -> List<Text> { split(text).map(word => word.key) }

test "words are runs of letters" {
  expect keys("Maria_Alvarez2, O'Brien's") == ["maria", "alvarez", "o", "brien", "s"]
  expect keys("请王伟来 ok") == ["请", "王", "伟", "来", "ok"]
  expect keys(" 12. ").is_empty()
}

test "case, accents, ligatures and invisible characters don't change a key" {
  expect keys(each("ÁLVAREZ", "A\u{301}lvarez", "Alva\u{ad}rez", "Al\u{200b}varez")) == ["alvarez"]
  expect keys("Gri\u{fb03}n") == ["griffin"]
  expect key_of(each("O'Brien", "O\u{2019}Brien")) == "obrien"
}

test "words are in order, and hold every letter" (text: Text) {
  var end = 0
  for word in split(text) {
    expect not text[end..word.span.start].char_list().any(is_letter)
    end = word.span.end
  }

  expect not text[end..].char_list().any(is_letter)
}

test "a name may run across one line break and the margin after it" {
  expect gap_of(each("\n", " \r\n  ", "\n> > ", "\n12  ", "-\n\n"))?.has_line_break == true
  expect gap_of(each("\n\n", "\r\n\r\n", "\n2019 ", "; ", " 12 ", "., ", "\n- ")) is none
}

test "a word may go on after an apostrophe or a line break" {
  expect gap_of(each("'", "-\n", "\n", ""))?.may_be_inside_word() == true
  expect gap_of(each("' ", "-", " ", ".\n"))?.may_be_inside_word() == false
}
