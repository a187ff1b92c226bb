// Ways to show which identifiers a text has.
import ../identifiers
import ../roster { Kind }
import ../transcript { Transcript }
import ./matching { Identifier }

pub fn found_in(text: Str, kinds: [Kind] = Kind.all) -> List<Identifier> {
  source = Transcript.new(text)
  identifiers.find(source.whole(), kinds)
}

// Writes each identifier as <phrase|kind>.
pub fn marked(text: Str, kinds: [Kind] = Kind.all) -> Text {
  var output = "", end = 0
  for found in found_in(text, kinds) {
    phrase = text[found.span.start..found.span.end]
    output.add("{text[end..found.span.start]}<{phrase}|{found.kind.name}>")
    end = found.span.end
  }

  output + text[end..]
}

// Returns the phrases that are offered, which may overlap.
pub fn identifier_phrases(text: Str) -> List<Text> {
  found_in(text).map(found => Text(text[found.span.start..found.span.end]))
}

pub fn kinds_and_keys(text: Str, kinds: [Kind] = Kind.all) -> List<(Kind, Text)> {
  found_in(text, kinds).map(found => (found.kind, found.key))
}
