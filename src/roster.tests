fn parts_of(name: Str) -> Text {
  parse_name(name).parts.map(part => "{part.key}/{part.role.name}").join(" ")
}

test "a list has people, their other names, and kinds" {
  roster =
    parse("\u{feff}# Clients\r\nPerson: Maria  Alvarez; Mari\n\nperson:Tom\nfind: SSN, email")
  expect roster.people.map(person => person.names.map(name => name.text).join("|"))
    == ["Maria Alvarez|Mari", "Tom"]
  expect roster.kinds == [:ssn, :email]
}

test "a name is split into parts" {
  expect parts_of("Dr. Mary-Jane O'Brien") == "mary/main jane/main obrien/main"
  expect parts_of("Jan P. van Dijk, Jr.") == "jan/main p/minor van/minor dijk/main jr/suffix"
  expect parts_of("van le") == "van/main le/main"
  expect parts_of("王 伟") == "王/main 伟/main"
}

test "a line that could be misread is refused, with its number" {
  expect parse("\nMaria Alvarez") fails InvalidLine { line_number: 2, problem: :unknown_line }
  expect parse("find: emial") fails InvalidLine { problem: :unknown_kind, .. }
  expect parse("person: Agent 47") fails InvalidLine { problem: :digit_in_name, .. }
  expect parse(each("person:", "person: J", "person: Ann;", "person: Mr")) fails InvalidLine {
    problem: :no_name,
    ..,
  }

  expect parse(each("person: Alvarez, Maria", "person: Ann Lee, Tom Lee Jr")) fails InvalidLine {
    problem: :comma_in_name,
    ..,
  }
}

test "any name is read or refused" (name: Text) {
  _ = parse("person: {name}") catch _ { return }
}

test "two people on lines that end in CR alone are two people" {
  expect parse("person: Maria Alvarez\rperson: Tom Lee\r").people.size == 2
}

test "a list is read the same whatever ends its lines" {
  ending = each("\r\n", "\r", "\u{b}", "\u{c}", "\u{85}", "\u{2028}", "\u{2029}")
  list = "# Clients\nperson: Maria Alvarez\n\nperson: Tom Lee\nfind: email\n"
  expect parse(list.replace("\n", ending)) == parse(list)
  expect parse("{list}Jo".replace("\n", ending)) fails InvalidLine { line_number: 6, .. }
}

const couple = "person: Anna Alvarez\nperson: Tom Alvarez; Tommy"

test "adding names gives what the longer list would" {
  list = parse("find: names, phone\n{couple}")
  expect list.with_names(2, "Dr. Tom; T. Diaz")
    == parse("find: names, phone\n{couple}\nperson: Dr. Tom; T. Diaz")
  expect list.with_names(1, "Hon Tom Lee") == parse("find: names, phone\n{couple}; Hon Tom Lee")
}

test "a whole name that someone has isn't added again" {
  taken = each("tom alvarez", "Dr. TOM  Álvarez", "Tommy", "Jo Lee; Anna Alvarez")
  expect parse(couple).with_names(each(0, 1, 2), taken) fails :name_taken
}

test "the lines of those who changed are in the list's order, and give the same people again" {
  list = parse(couple)
  longer =
    list.with_names(2, " Hon Ruth  Lee;Dr. Li, Jr.").with_names(1, "Tomás").with_names(2, "Ru")
  lines = longer.lines_changed_since(list)
  expect lines == ["person: Tom Alvarez; Tommy; Tomás", "person: Hon Ruth Lee; Dr. Li, Jr.; Ru"]
  expect parse("person: Anna Alvarez\n" + lines.join("\n")) == longer
}
