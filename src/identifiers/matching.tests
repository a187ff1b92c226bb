import ../samples { drawn_fragments }

test "one identifier has one key, however it's written" {
  expect key_of(:phone, each("(555) 010-0199", "+1 555.010.\n0199")) == "5550100199"
  expect key_of(:email, each("Ann@Example.com", "ann@\n> example.com")) == "ann@example.com"
}

test "no identifier begins at a word that the search passes over" (picks: List<u8>, other: Text) {
  text = drawn_fragments(picks) + other
  for word in words.split(text) {
    at = word.span.start
    if plain_word_end(text, at) is not none {
      expect identifier_at(text[at..], at, Kind.all) is none
    }
  }
}
