// Says in words what a case is, and what can be done with it.
import ./cases { Case, Document, Label }
import ./queue { Decision, Queue }
import ./roster { Roster }
import ./words

// The keys 1 to 9.
pub const choices_at_once = 9

pub const help = """
  H hides the phrase, and K keeps it.
  On a possible name, H adds a new person, O another name for someone, and K passes it over.
  C gives more context, and more again each time.
  S spells the phrase, and a second S spells it as Alfa, Bravo.
  1 to 9 hide it as one of the people offered. 0 offers more, if there are any.
  A repeats your last decision for the same wording, but never for a shared name.
  T adds a person whom you type, with a semicolon before each other name.
  U undoes the last decision or addition.
  N or Right goes to the next case, and P or Left to the previous one.
  L lists the people, and the ways that each is named.
  R reads the whole case again. Space turns the page of a long answer.
  W writes the copies, and searches them for anything missed.
  Q quits.
  """

pub fn who(list: Roster, label: Label) -> Text {
  match label {
    :person(position) => list.people[position].display_name()
    :identifier(_, _) => label.name()
  }
}

pub fn decision(case: Case, made: Decision) -> Text {
  match made {
    :undecided => "Undecided"
    :kept if case.is_possible_name() => "Passed over"
    :kept => "Kept"
    :hidden(label) => "Hidden as {label.name()}"
  }
}

// Two people with the same name are told apart by their labels.
pub fn choices(list: Roster, labels: [Label], first: Size) -> Text {
  var offers = List<Text>()
  for at, label in labels[first..].first_items(choices_at_once) {
    name = who(list, label)
    has_namesake = labels.count(other => who(list, other) == name) > 1
    offers.push("{at + 1} for {name}" + if has_namesake { " as {label.name()}" } else { "" })
  }

  if labels.size > choices_at_once { offers.push("0 for more") }
  "Press {offers.join(", ")}"
}

// `occurrence` is which of the same phrases in the sentence this is, and how many there are.
pub fn finding(list: Roster, case: Case, text: Str, occurrence: (Size, Size)) -> Text {
  if case.is_possible_name() { return "{case.phrase}, {case.description}." }
  var said = copy case.phrase
  if occurrence.1 > 1 { said.add(", occurrence {occurrence.0} of {occurrence.1}") }
  said.add(", {case.description}")
  if case.is_ambiguous() {
    said.add(", shared by {case.choices.size} people")
  } else if case.is_name() {
    said.add(" of {who(list, case.choices[0])}")
  }

  if words.is_possessive(text[case.span.end..]) { said.add(", possessive") }
  if words.has_line_break(text[case.span.start..case.span.end]) { said.add(", line break") }

  if case.is_extra and case.was_hidden { said.add(", hidden before") }

  "{said}."
}

pub fn state(list: Roster, case: Case, made: Decision, first_choice: Size) -> Text {
  match made {
    :undecided if case.is_possible_name() => "needed. H adds it as {Label.person(list.people.size).name()}, O as another name, K passes it over."
    :undecided if case.is_ambiguous() =>
      "needed. {choices(list, case.choices, first_choice)}, K to keep."
    :undecided => "needed. H hides it as {case.choices[0].name()}, K keeps it."
    :kept if case.is_possible_name() => "passed over."
    :kept => "kept."
    :hidden(label) if label is :person(_) => "hidden as {label.name()}, {who(list, label)}."
    :hidden(label) => "hidden as {label.name()}."
  }
}

// `earlier` is the list without the addition.
pub fn addition(earlier: Roster, list: Roster, position: Size) -> Text {
  label = Label.person(position)
  known = earlier.people.get(position) else return "Added {who(list, label)} as {label.name()}."
  "Added {list.people[position].names[known.names.size].text} to {who(list, label)}, {label.name()}."
}

// Gives a line for each person, with every wording that stands for them and how often it does.
pub fn people(list: Roster, decided: Queue) -> Text {
  if list.people.is_empty() { return "No people are listed." }
  var ways = List.filled(list.people.size, Map<Text, Int>())
  for at, case in decided.cases.value {
    made = decided.decisions[at]
    for label in case.choices {
      :person(position) = label else continue
      if made is :hidden(chosen) and chosen != label { continue }
      note = if made == :kept {
        " (kept)"
      } else if made == :undecided and case.is_ambiguous() {
        " (perhaps)"
      } else {
        ""
      }

      ways[position].increment(case.phrase + note)
    }
  }

  List
    .filled_by(ways.size, position => {
      counts = ways[position].map((phrase, count) => "{phrase}, {count.with_noun("time", "times")}")
      named = if counts.is_empty() { "never found" } else { counts.join("; ") }
      "{Label.person(position).name()} is {list.people[position].display_name()}: {named}."
    })
    .join("\n")
}

// A copy isn't named after its original, since that name may give someone away.
pub fn copy_name(document: Size) -> Text { "document-{document + 1}.txt" }

pub proof fn no_copy_replaces_another(first: Size, second: Size) {
  claim (copy_name(first) == copy_name(second)) == (first == second)
}

pub fn summary(documents: [Document], decided: Queue) -> Text {
  hidden = decided.decisions.count(made => made is :hidden(_))
  kept = decided.cases.value.count(case => not case.is_possible_name()) - hidden
  var said = "{hidden} hidden, and {kept} kept by your choice."
  for at, document in documents {
    said.add("\n{copy_name(at)} is the copy of {document.name}.")
  }

  said
}
