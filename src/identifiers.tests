// Writes each identifier as <phrase|kind>.
fn marked(text: Str, kinds: [Kind] = Kind.all) -> Text {
  var output = "", end = 0
  for found in find(text, kinds) {
    phrase = text[found.span.start..found.span.end]
    output.add("{text[end..found.span.start]}<{phrase}|{found.kind.name}>")
    end = found.span.end
  }

  output + text[end..]
}

test "email addresses" {
  email = each(
    "m.alvarez+law@mail.example.com",
    "sean.o'brien@example.ie",
    "josé@example.es",
    "maria@\nexample.com",
    "maria\n@example.com",
    "maria@exam-\r\n> ple.com",
    "maria@example.\ncom",
    "maria_\nalvarez@example.com",
  )
  expect marked("Write to {email}.\nThanks") == "Write to <{email}|email>.\nThanks"
}

test "phone numbers" {
  phone = each(
    "555-010-0199",
    "(555) 010-0199",
    "1 (555) 010.0199",
    "+1 555 010 0199",
    "5550100199",
    "555-0199",
    "+44 (0)20 7946 0958",
    "020 7946 0958",
    "06 12 34 56 78",
    "555-010-\n0199",
    "555-010-01\n99",
  )
  expect marked("Call {phone}.\n12 Yes") == "Call <{phone}|phone>.\n12 Yes"
  expect marked("(555-010-0199)") == "(<555-010-0199|phone>)"
  expect marked("555-010-0199 555-010-0198") == "<555-010-0199|phone> <555-010-0198|phone>"
}

test "Social Security numbers" {
  ssn = each("123-45-6789", "123 45 6789", "123456789", "078-05-1120", "123-45-\n6789")
  expect marked("SSN {ssn}, ok", [:ssn, :account]) == "SSN <{ssn}|ssn>, ok"
  expect marked("078-05-1120") == "<078-05-1120|ssn>"
}

test "account numbers" {
  account = each(
    "4111 1111 1111 1111",
    "3782 822463 10005",
    "AB-123456",
    "GB82WEST12345698",
    "12-34-\n56-X",
  )
  expect marked("No. {account}.") == "No. <{account}|account>."
}

test "dates" {
  date = each(
    "3/4/19",
    "03.04.2019",
    "2019-04-03",
    "03-04-\n2019",
    "March 3, 2019",
    "Sept. 3rd 2019",
    "3 MARCH\n2019",
    "3rd day of March, 2019",
    "3-Mar-2019",
  )
  expect marked("On {date} 10 came.") == "On <{date}|date> 10 came."
  expect marked("06.12.34.56.78") == "<06.12.34.56.78|phone>"
  expect key_of(:date, "1/11/2020") != key_of(:date, "11/1/2020")
}

test "street addresses" {
  address = each(
    "12 Elm Street",
    "221B Baker St",
    "4 N. 5th Ave",
    "9 St. James Place",
    "12 Old\nMill Road, Apt. 4B",
    "1 O'Hare Way #12",
    "7 Court Street",
    "12 Elm street",
  )
  expect marked("At {address}. The Court agreed.") == "At <{address}|address>. The Court agreed."
  expect marked("Theresa May 3 times. 12 of the Court") == "Theresa May 3 times. 12 of the Court"
}

test "ordinary numbers and signs aren't identifiers" {
  text = each(
    "In 2019 she paid $12,500.00",
    "1\n2\n3\n4\n5\n6\n7\n8\n9\n",
    "meet @ noon",
    "a@b",
    "page 12-14",
  )
  expect marked(text) == text
}

test "only the kinds that were asked for are found" {
  expect marked("a@b.org 123-45-6789", [:ssn]) == "a@b.org <123-45-6789|ssn>"
}

test "one identifier has one key, however it's written" {
  expect key_of(:phone, each("(555) 010-0199", "+1 555.010.\n0199")) == "5550100199"
  expect key_of(:email, each("Ann@Example.com", "ann@\n> example.com")) == "ann@example.com"
}

test "identifiers in any text are in order, apart, and on character boundaries" (a: Text, b: Text) {
  text = "{a}555-010{b}-0199{a}@{b}.org{a}"
  var end = 0
  for found in find(text, Kind.all) {
    expect end <= found.span.start and text.slice(found.span.start, found.span.end) is not none
    end = found.span.end
  }
}
