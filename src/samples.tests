// Texts that several tests draw from.

const fragments: List<Text> = [
  "3 ", "12 ", "05 ", "555 ", "555-", "0199 ", "1984 ", "4111 1111 ", "123-45-", "3/4/", "March ",
  "Elm ", "Street ", "Apt. ", "a@", "b.org ", "is ", "the ", "\n", "\n", "\n 7 ", "\n\n12 ",
  "GB29 ", "PO Box ", "post office box ",
]

// Returns a jumble of line numbers and pieces of identifiers.
pub fn drawn_fragments(picks: [u8]) -> Text {
  picks.map(pick => fragments[pick % fragments.size]).join("")
}
