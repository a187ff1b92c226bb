import ../fixtures { every_kind, hide_all, make_and_search, ready_copy, review_of }
import ../samples { Margin, spaced, ways_to_break, wrapped }
import ./helpers { identifier_phrases, kinds_and_keys, marked }

test "street addresses" {
  address = each(
    "12 Elm Street",
    "221B Baker St",
    "4 N. 5th Ave",
    "9 St. James Place",
    "12 Old\nMill Road, Apt. 4B",
    "1 O'Hare Way #12",
    "7 Court Street",
    "12 Elm street",
  )
  expect marked("At {address}. The Court agreed.") == "At <{address}|address>. The Court agreed."
  expect marked("Theresa May 3 times. 12 of the Court") == "Theresa May 3 times. 12 of the Court"
}

test "an address has all of its house number and its apartment" {
  address = each("123-45 Queens Boulevard", "12 Elm Street, Unit B-12", "9 K Street NW, Suite 200")
  expect marked("At {address}.") == "At <{address}|address>."
}

const house_numbers: List<Text> = ["7", "221B", "12-14", "123-45", "12-B", "12½", "12 1/2"]
const streets: List<Text> = ["Elm Street", "N. 5th Ave", "Old Mill Rd"]
const compass_points: List<Text> = ["", " NW", ", N.W.", " S", " West"]

const units: List<Text> = [
  ", Apt. 4", " Apt 4-B", ", Unit B-12", " #3-101", ",\nSuite 200", " Flat C",
]

test "an address is found whole, whatever form each of its parts has" (
  house: u8,
  street: u8,
  direction: u8,
  unit: u8,
) {
  address = house_numbers[house % house_numbers.size]
    + " {streets[street % streets.size]}"
    + compass_points[direction % compass_points.size]
    + units[unit % units.size]
  expect identifier_phrases("It is at {address}, in town.") == [address]
}

test "an address doesn't take the words after it" {
  expect identifier_phrases(each("At 12 Elm Street, N. Lee said", "At 12 Elm Street west of here"))
    == ["12 Elm Street"]
  expect identifier_phrases("At 12 Elm Street, Apt. 4-and more") == ["12 Elm Street, Apt. 4"]
}

test "ordinary streets with small words, periods or a short ending" {
  address = each(
    "100 Ponce de Leon Avenue",
    "12 Isle of Wight Road",
    "12 Lewis and Clark Trail",
    "1200 Dr. Martin Luther King Jr. Drive",
    "12 Gen. Lee Road",
    "4410 N.W. Maple Avenue",
    "4410 Maple Pkwy",
    "12 Elm Street, Apt. No. 4",
  )
  expect identifier_phrases("At {address}.") == [address]
}

test "a street may have a title, an ending or a number inside its name" {
  address = each(
    "100 Rev. Dr. Martin Luther King Jr. Drive",
    "1200 W. Dr. Martin Luther King, Jr., Blvd",
    "12 East St. Louis Avenue",
    "12 Isle of St. John Road",
    "12 Old Court of the Lions Road",
    "12 Old Route 9 North Service Road",
    "100 Ponce de Leon 57 Street",
  )
  expect identifier_phrases("At {address}. The Trial Court agreed.") == [address]
}

test "a street's name has at most six words, and no small word first or last" {
  text = each(
    "12 One Two Three Four Five Six Seven Road",
    "12 Isle of the Sun and the Moon Road",
    "12 de Leon Avenue",
    "12 Isle of Road",
    "12 Isle in Wight Road",
    "12 Isle. Wight Road",
    "12 elm street",
  )
  expect identifier_phrases("At {text}.") == []
}

test "a long street's name doesn't take in what's beside an identifier" {
  for first in ["12 Old Mill Road", "12 West St", "3 March 2019", "555 010 0199"] {
    for between in [" and ", " Anna Maria Alvarez ", " of "] {
      expect identifier_phrases("At {first}{between}14 Oak Street") == [first, "14 Oak Street"]
    }

    for after in [" the Supreme Court", " and Lois Lane", " No. I did", ". No. 4 left", ", no 4"] {
      expect identifier_phrases("At {first}{after}") == [first]
    }
  }
}

test "addresses with long names, titles and a numbered apartment" {
  text = " 5   At 100 Ponce de Leon Avenue, then at 1200 Dr. Martin\n 6   Luther King, Jr. Drive, then at 4410 N.W. Maple Pkwy, Apt.\n 7   No. 4, since May.\n"
  expect review_of([text], every_kind).queue.size() == 3
  expect ready_copy(text)
    == " 5   At [Address 1], then at [Address 2]\n 6   [Address 2], then at [Address 3]\n 7   [Address 3], since May.\n"
}

const name_words: List<Text> = [
  "Elm", "LEON", "O'Hare", "5th", "N.", "N.E.", "N.W.", "S.E.", "S.W.", "Gen.", "REV.", "Jr.",
]

const small_words: List<Text> = ["de", "del", "la", "of", "the", "and"]
const street_endings: List<Text> = ["Avenue", "Dr", "trail", "Pkwy", "HWY"]

const apartments: List<Text> = [
  "",
  ", Apt. 4",
  ", Apt. No. 4",
  " Apartment Number 12B",
  ", SUITE NO. C",
  ", Apt. No.4",
  ", No. 4",
]

type StreetName = List<u8> where 1 <= it.size <= 6

fn street_name(picks: StreetName) -> Text {
  var name = ""
  for at, pick in picks {
    choices = if 0 < at < picks.size - 1 { name_words + small_words } else { name_words }
    word = choices[pick % choices.size]
    name.add(if word == "Jr." and at > 0 and pick > 127 { ", {word}" } else { " {word}" })
  }

  name
}

test "any address is one case with one label, on one line or wrapped anywhere" (
  name: StreetName,
  ending: u8,
  apartment: u8,
  breaks: u16,
  is_numbered: Bool,
) {
  address = "4410{street_name(name)} {street_endings[ending % street_endings.size]}"
    + apartments[apartment % apartments.size]
  var text = "70 it is ", wanted = "70 it is "
  for at, line in wrapped(address.replace(" ", " |"), breaks) {
    gap = if at == 0 { "" } else if is_numbered { "\n{70 + at}  " } else { "\n" }
    text.add(gap + line)
    wanted.add("{gap}[Address 1]")
  }

  var state = review_of(["{text}; yes, {address}."], every_kind)
  expect hide_all(edit state) == ["{wanted}; yes, [Address 1]."] and state.queue.size() == 2
}

test "a false address that I keep has a number, and a street ends before and" {
  start = " 4   Where?\n 5   In the Trial Court, near\n 6   "
  var state = review_of(["{start}12 Elm Street and Oak Avenue.\n"], every_kind)
  expect state.queue.size() == 2
  state.perform(:keep)
  state.perform(:hide)
  expect make_and_search(edit state) == ["{start}[Address 2] and Oak Avenue.\n"]
  expect state.is_ready()
}

test "the judge isn't a street" {
  text =
    " 4   THE COURT:  Where?\n 5   THE WITNESS:  At\n 6   12 Elm Court.\n 7   The Court knows it.\n"
  expect review_of([text], every_kind).queue.size() == 1
  expect ready_copy(text)
    == " 4   THE COURT:  Where?\n 5   THE WITNESS:  At\n 6   [Address 1].\n 7   The Court knows it.\n"
}

test "no address ends in The Court, whatever comes before it or breaks it" (margin: Margin) {
  for court in ways_to_break(
    each("The |Court", "THE |COURT", "The |court", "the |Court"),
    margin.text(),
  ) {
    for lead in [margin.text(), "{margin.text()}I ASK ", "in 2019 ", "{margin.text()}By "] {
      for tail in [":", "'s view", ""] {
        expect ready_copy("{lead}{court}{tail}") == "{lead}{court}{tail}"
      }
    }

    expect ready_copy(" 3  at 12 Elm Court{margin.text()}{court}: is it 12 Elm Court?")
      == " 3  at [Address 1]{margin.text()}{court}: is it [Address 1]?"
  }
}

test "an address that only has The Court in it is still one" {
  address = each(
    "12 The Court Road",
    "4 The Court, Apt. 3",
    "4 The Old Court",
    "4 Blythe Court",
    "4 The 9 Court",
  )
  expect ready_copy("at {address}.") == "at [Address 1]."
}

test "post office boxes" {
  expect ready_copy("Write to P.O. Box 1234, PO BOX 1234 or Post Office\nBox 77, and see Box 12.\n")
    == "Write to [Address 1], [Address 1] or [Address 2]\n[Address 2], and see Box 12.\n"
}

test "a post office box is the same one however it's written" (number: u16, picks: [u8; 9]) {
  for way in ["P.O. Box", "P. O. Box", "PO Box", "Post Office Box"] {
    written = spaced("{way} {number}".words().map(word => Text(word)), picks)
    for box in [written, written.upper_ascii(), written.lower_ascii()] {
      expect identifier_phrases("to {box}, yes") == [box]
      expect kinds_and_keys(box) == kinds_and_keys("PO Box #{number}", [:address])
      expect kinds_and_keys(box) != kinds_and_keys("PO Box {number}1")
    }
  }
}
