// The words around a phrase, on one line.
import unicode
import ./roster
import ./span { Span }
import ./words

// `before` and `after` include the space, if any, between them and the phrase.
pub data Excerpt { before: Text, phrase: Text, after: Text }

// Text with no sentences in it, such as a table, is taken in pieces of about this size.
const max_sentence_bytes = 400
const abbreviations: List<Text> = ["no", "st", "vs", "apt"]
const closing_marks = ascii_set("\"')]")

fn first_char_size(text: Str) -> Size {
  (_, size) = text.decode_char(0) else panic("the text is empty")
  size
}

fn last_char_size(text: Str) -> Size {
  last = text.last_bytes(4).char_list().last() else panic("the text is empty")
  last.utf8_size()
}

fn ends_with_abbreviation(text: Str) -> Bool {
  recent = text.last_bytes(16)
  word = words.split(recent).last() else return false
  word.span.end == recent.size
    and (word.key.size == 1 or roster.is_title(word.key) or abbreviations.has(word.key))
}

// Returns whether a sentence ends at `at`, where white space begins.
fn is_sentence_end(text: Str, at: Size) -> Bool {
  if at == 0 or not text[at].is_space() or text[at - 1].is_space() { return false }
  space_end = text.bytes[at..].find_where(byte => not byte.is_space()) else return true
  if text[at..at + space_end].count("\n") > 1 { return true }
  ending = text[..at].last_bytes(24).trim_suffix("\u{201d}").trim_chars(closing_marks)
  if ending.strip_suffix(".") is some(rest) { return not ends_with_abbreviation(rest) }
  ending.ends_with("?") or ending.ends_with("!")
}

// Returns the nearest end of a sentence before `from`, or the start of the text.
fn sentence_start(text: Str, from: Size) -> Size {
  limit = from - text[..from].last_bytes(max_sentence_bytes).size
  for at in reverse limit..from {
    if is_sentence_end(text, at) { return at }
  }

  if limit == 0 { 0 } else { limit + (text[limit..from].find(' ') else 0) }
}

// Returns the nearest end of a sentence after `from`, or the end of the text.
fn sentence_end(text: Str, from: Size) -> Size {
  limit = from + text[from..].first_bytes(max_sentence_bytes).size
  for at in from + 1..limit {
    if is_sentence_end(text, at) { return at }
  }

  if limit < text.size and text[from..limit].find_last(' ') is some(space) and space > 0 {
    from + space
  } else {
    limit
  }
}

// Returns the phrase's sentence, with `extra_sentences` more on each side.
pub fn around(text: Str, span: Span, extra_sentences: Size = 0) -> Excerpt {
  // The phrase itself may end its sentence.
  var start = span.start, end = span.end - last_char_size(text[..span.end])
  for _ in 0..=extra_sentences {
    (start, end) = (sentence_start(text, start), sentence_end(text, end))
  }

  // The dot stands for the phrase, so that a space next to it isn't trimmed.
  Excerpt {
    before: words.on_one_line("{text[start..span.start]}.").trim_suffix("."),
    phrase: words.on_one_line(text[span.start..span.end]),
    after: words.on_one_line(".{text[span.end..max(end, span.end)]}").trim_prefix("."),
  }
}

pub fn Excerpt.text(self) -> Text { "{@before}[{@phrase}]{@after}" }

// Drops whole words from the longer side until the text fits, or only the phrase is left.
pub fn Excerpt.fitted(self, columns: Int) -> Excerpt {
  var before = @before[..], after = @after[..]
  loop {
    shown = Excerpt {
      before: if before.size < @before.size { "…{before}" } else { before },
      phrase: @phrase,
      after: if after.size < @after.size { "{after}…" } else { after },
    }

    if unicode.display_width(shown.text()) <= columns or before.size + after.size == 0 {
      return shown
    }

    if before.size > after.size {
      before = before.cut(' ').1 else before[first_char_size(before)..]
    } else {
      after = after[..after.find_last(' ') else (after.size - last_char_size(after))]
    }
  }
}

fn numbers_in(text: Str) -> List<Text> {
  unicode
    .split_where(text, char => not char.is_digit())
    .filter(run => not run.is_empty())
    .map(run => Text(run))
}

// Returns what a text is compared by, which is its words and its numbers, in order.
fn keys_of(text: Str) -> List<Text> {
  var keys = List<Text>(), end = 0
  for word in words.split(text) {
    keys.append(numbers_in(text[end..word.span.start]))
    keys.push(word.key)
    end = word.span.end
  }

  keys + numbers_in(text[end..])
}

fn whole_word_count(text: Str, phrase: Str) -> Size {
  (keys, wanted) = (keys_of(text), keys_of(phrase))
  List.filled_by(keys.size, at => at).count(at => keys[at..].first_items(wanted.size) == wanted)
}

// Returns which of the phrase's occurrences this is, from 1, and how many there are. A screen
// reader may not speak the brackets.
pub fn Excerpt.occurrence(self) -> (Size, Size) {
  number = whole_word_count(@before, @phrase) + 1
  (number, number + whole_word_count(@after, @phrase))
}
