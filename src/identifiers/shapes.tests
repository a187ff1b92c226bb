import ../fixtures { every_kind, ready_copy, review_of }
import ../samples { spaced }
import ./helpers { identifier_phrases, kinds_and_keys, marked }
import ./matching { key_of }

test "email addresses" {
  email = each(
    "m.alvarez+law@mail.example.com",
    "sean.o'brien@example.ie",
    "josé@example.es",
    "maria@\nexample.com",
    "maria\n@example.com",
    "maria@exam-\r\n> ple.com",
    "maria@example.\ncom",
    "maria@example\n.com",
    "maria_\nalvarez@example.com",
  )
  expect marked("Write to {email}.\nThanks") == "Write to <{email}|email>.\nThanks"
}

test "an email address with a dash after it" {
  expect marked("It is jo@example.com-- no") == "It is <jo@example.com|email>-- no"
}

test "phone numbers" {
  phone = each(
    "555-010-0199",
    "(555) 010-0199",
    "1 (555) 010.0199",
    "+1 555 010 0199",
    "5550100199",
    "555-0199",
    "+44 (0)20 7946 0958",
    "020 7946 0958",
    "06 12 34 56 78",
    "555-010-\n0199",
    "555-010-01\n99",
  )
  expect marked("Call {phone}.\n12 Yes") == "Call <{phone}|phone>.\n12 Yes"
  expect marked("(555-010-0199)") == "(<555-010-0199|phone>)"
  expect marked("555-010-0199 555-010-0198") == "<555-010-0199|phone> <555-010-0198|phone>"
}

test "a phone number stays one, though it has groups of four digits" {
  phone = each("0123 4567 8901", "0123 4567 8901 234", "+49 3012 3456 789", "06 1234 5678 90")
  expect marked("{phone}, yes") == "<{phone}|phone>, yes"
  expect kinds_and_keys("0123 4567 8901\n234")
    == [(:phone, "012345678901"), (:account, "45678901234")]
}

test "Social Security numbers" {
  ssn = each("123-45-6789", "123 45 6789", "123456789", "078-05-1120", "123-45-\n6789")
  expect marked("SSN {ssn}, ok", [:ssn, :account]) == "SSN <{ssn}|ssn>, ok"
  expect marked("078-05-1120") == "<078-05-1120|ssn>"
}

test "dates" {
  date = each(
    "3/4/19",
    "03.04.2019",
    "2019-04-03",
    "03-04-\n2019",
    "March 3, 2019",
    "Sept. 3rd 2019",
    "3 MARCH\n2019",
    "3rd day of March, 2019",
    "3-Mar-2019",
    "03MAR2019",
  )
  expect marked("On {date} 10 came.") == "On <{date}|date> 10 came."
  expect marked("06.12.34.56.78") == "<06.12.34.56.78|phone>"
  expect key_of(:date, "1/11/2020") != key_of(:date, "11/1/2020")
}

test "a date as a witness says it, or as a form prints it" {
  date = each("March the 3rd, 1984", "March 3rd of 1984", "March 3,1984", "3-Mar-84")
  expect marked("Born {date}.") == "Born <{date}|date>."
}

test "a date is found with any of the usual words and marks between its parts" {
  (day, month) = each(("3", "March"), ("23rd", "SEPT"))
  start = each(
    "{month} {day}",
    "{month} the {day}",
    "{month}-{day}",
    "{day} {month}",
    "{day} of {month}",
    "{day}/{month}",
  )
  date = start + each(" ", ", ", ",", " of ", ", of\n", "-") + each("1984", "'84", "\u{2019}84")
  expect marked("born on {date} here", [:date]) == "born on <{date}|date> here"
}

test "a date or an apartment that's written in two ways has two labels" {
  text = "On March 3, 1984, or 3/3/1984, at 12 Elm Street, Apt. 4, or 12 Elm Street, Apt. No. 4.\n"
  expect review_of([text], every_kind).queue.size() == 4
  expect ready_copy(text) == "On [Date 1], or [Date 2], at [Address 1], or [Address 2].\n"
}

test "account numbers" {
  account = each(
    "4111 1111 1111 1111",
    "3782 822463 10005",
    "AB-123456",
    "GB82WEST12345698",
    "12-34-\n56-X",
  )
  expect marked("No. {account}.") == "No. <{account}|account>."
}

type Group = Size where it <= 9999
type GroupSize = Size where 1 <= it <= 4

test "any account in groups is found whole, and is the same one without its spaces" (
  numbers: [Group; 4],
  has_four: Bool,
  last_size: GroupSize,
  picks: [u8; 9],
) {
  groups = numbers[..if has_four { 3 } else { 2 }].map(number => number.zero_pad(4))
    + [Text(numbers[3].zero_pad(4)[..last_size])]
  expect kinds_and_keys("No. {spaced(groups, picks)}, yes", [:account])
    == [(:account, groups.join(""))]
}

type IbanGroups = List<u8> where 2 <= it.size <= 7

test "any IBAN is found whole, and is the same one without its spaces" (
  middle: IbanGroups,
  last: u8,
  picks: [u8; 9],
) {
  (full, lasts) =
    (["NWBK", "6016", "0044", "3M02", "0130"], ["7", "00", "A1", "606", "7034", "0T12"])
  groups = [Text("GB29")]
    + middle.map(pick => Text(full[pick % full.size]))
    + [Text(lasts[last % lasts.size])]
  expect kinds_and_keys("PAY {spaced(groups, picks)} FROM IT")
    == [(:account, key_of(:account, groups.join("")))]
}

test "IBANs and an account in groups" {
  text = "Pay GB29 NWBK 6016 1331 9268 19 or DE89 3704 0044 0532 0130 00, from No. 1234 5678 9012, that is, 123456789012, in 2019 2020, by card 4111 1111 1111 1111 12/27.\n"
  expect review_of([text], every_kind).queue.size() == 5
  expect ready_copy(text)
    == "Pay [Account 1] or [Account 2], from No. [Account 3], that is, [Account 3], in 2019 2020, by card [Account 4] 12/27.\n"
}

test "a card's number doesn't take the short group after it" {
  card = each("4111 1111 1111 1111", "4111\n1111 1111 1111", "4111 1111\n 8  1111 1111")
  expect identifier_phrases(" 7  by {card} {each("12/27", "123")}") == [card]
}
