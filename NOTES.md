# Notes

## Rules that must always hold
1. No character of a phrase that I hid survives at that place in the copy, and nothing else in the
   file changes. The line breaks and margins that it runs across aren't part of it.
2. A copy has as many lines as its original, and whatever I didn't hide is on the same line.
3. A surname that two listed people share is never hidden or kept until I decide that very case, with
   everyone who has it on offer. A speaker's mark before it is in no case and doesn't settle it, and nor
   does the line above in a list with the surnames first.
4. Each person has one label in all the files, and no two people have the same one in a copy.
5. No copy is written while a case is undecided, and I'm never told that the copies are ready unless
   they hold my latest decisions and have been searched.
6. My originals and the list's file are never changed, and no `person:` line is written in the copies'
   folder.
7. Everything is said in words, and never by color or position alone.
8. A name or an identifier that's broken across lines is offered whole, with the label that it has on one
   line, and all of it is hidden but what the rules call a line number. An identifier that's broken by a
   page's heading is offered on both pages, with that label.
9. Taking digits for a line number, or lines for a heading, never leaves an identifier unoffered.
10. After I add someone, no earlier decision stands on a name that could now mean them. Adding never
    changes a label, loses an unaffected decision, or silently uncovers what I hid.
11. Hiding a piece of a spelled-out name or a regrouped number never stops the rest from being offered.

## Other rules

### The list, the files and the labels
- A title such as Dr is left out of a listed name. Hon is a title only with a period after it. A listed
  "Hon Ruth Lee", with no period, is also looked for as Ruth Lee, so "R.L." is a case.
- When a file is refused for having a label, I'm told the file, the line and the first label, and
  nothing is written. A label is Person, Email, SSN, Date, Phone, Address or Account, a space and a
  number, in square brackets. One that's changed, as in "[person 1]", or broken across lines, isn't
  noticed.
- People are numbered by their order in the list, and someone who is added has the next number.
  Identifiers are numbered as they're first seen in a run, kept ones included, so keeping a false
  address, or an addition that ends an address's case, leaves a gap in the numbers.
- One date written in two formats gets two labels, and so do "Apt. No. 4" and "Apt. 4", or "N.W." and
  "NW". An account has one label with or without its spaces, and a box has one however it's written.
- A title and a possessive's ending stay beside a label, as in "Mr. [Person 1]'s".
- Inside a hidden phrase, each line break stays, with the white space before it and any blank lines
  after it. So does the next line's margin: its indent, its line number or an email's ">" marks. A
  hyphen or a comma at the break goes with its part.
- Copies in which the search found more stay in the folder, called not ready, until W replaces them. Any
  decision, addition or undo after W means that they aren't ready until the next W, even if it puts back
  what was written.
- Q asks for a Y unless the copies are ready. Ctrl-C doesn't ask, and exits with 130. Both print the
  lines for my list, in the order of the people's numbers.

### Who is meant
- Names are found in lower case too, so a listed Will raises every "will". A keeps them all, and leaves
  "Will" alone. Initials have to be capitals, and one initial alone isn't a case.
- A first or listed middle name, or a real initial, settles a shared surname, as in "M. Alvarez". A
  title such as "Hon." never does, and nor does a particle or a suffix alone, as in "de la Cruz" or
  "Cruz, Esq.". A particle has to be in lower case in the list, and is otherwise a middle name.
- Capitals that may be something else are hidden with the surname after them, but don't settle it. That
  goes for a letter after a number, a stray capital or a word such as Exhibit, for one that's joined to
  the word before, as in "AT&T", and for several run together before a surname in capitals. The title in
  "MS. SMITH" and the T of "DIDN'T" aren't initials at all.
- Any name or initials that fit two people are treated like a shared surname. So is a name whose letters
  spell someone else's, as "Van Dijk" does Vandijk, or "M.A." does Ma, and one that a line breaks into
  someone else's with no hyphen, as "Paul" and "a" do Paula. Hiding that hides both pieces.
- With a middle name that isn't listed, or with the surname first, everyone who has that surname is
  offered, since "Tom V. Alvarez" and "Alvarez, M." may not be one name.
- "A.M.", "P.M." and "U.S." are initials even after a number, but their second letter never begins a
  name. It may be an unlisted middle initial, as in "A.M. Alvarez" for Anna Alvarez, but not after a
  number.
- A line of a list with the surnames first begins, after any margin, with a shared surname, a comma and
  a capital. Neither search joins it to a name above, even in "Anna" and then "Alvarez, Tom said". Any
  later parts of a name that fit two people count as the surname, such as "Garcia Lopez" or "Garcia".
  One that isn't shared, or has a word before its comma that isn't in the listed name, is still joined,
  and an address still takes a surname such as Lane from the next line.

### The search of the copies
- It looks inside words for names of 4 letters or more, and for misspellings of those with 5 or more. A
  misspelling has to begin with a capital. A regrouped number has to have 7 digits or more, and be a
  phone, account or Social Security number.
- The letters inside a spelled-out name, as in "S-M-I-T-H", aren't anyone's initials, and W offers the
  name as one case. Initials that take in all of a name's letters, as "J.A.L." does those of Al, are
  still offered. So are two letters with a period between them, and two or three that run on into other
  single capitals, as in "T.A., N.N.".
- The pieces of a spelled-out name or a regrouped number may be 4 bytes apart. Where a line breaks,
  white space and a line number don't count toward that.
- A piece may be offered as something else, as "678901234" is in "12345 678901234". Whatever I decide
  about it, W offers the whole if a letter or digit is left. If I hide both, the copy has both labels.

### Identifiers
- A date needs a day, a month and a year, and months are in English. Beside a month's name, a year of two
  digits needs an apostrophe or a hyphen, as in "3-Mar-84".
- A phone number is in a North American form, or begins with + or 0.
- An account is any run of letters, digits and hyphens with at least 6 digits, which an en dash ends. So
  are three or more groups of four digits, and an IBAN: two capitals and two digits, then three or more
  groups of four capitals or digits. The last group may be shorter, and has a digit in it.
- What reads as a phone number is one if I look for those, as with "0123 4567 8901". Nine to eleven
  digits with no spaces are a Social Security or phone number, and don't share a label with the same
  digits in groups.
- Any four groups of four digits are a card's number, which ends there, even on two lines of a list. A
  fifth full group is offered in a second case, but a shorter one stays, as the 12 of "12/27" does.
- "P.O. Box", "PO Box" or "Post Office Box", in any case, and a number are an address.
- A street address is a house number, a name, an ending such as Street, Pkwy or Hwy, and any apartment. A
  direction such as NW with no apartment after it stays.
- The name has up to six words, each beginning with a capital or a digit. "de", "del", "la", "of", "the"
  and "and" may be among the six, but not first or last. Words of one or two letters may have a period,
  and so may Gen., Rev., N.E., N.W., S.E. and S.W. A comma may come before Jr.
- Once a street could have ended, "and", "the" or a period ends it. It does go on past "of the", Jr.,
  and a Dr. or St. that has only directions, Gen. or Rev. before it.
- A long name doesn't take in a date or a second address, so "3 March 2019 the Supreme Court" isn't a
  street. In a name of five or six words, or one with a small word, a number has to follow Route or be
  the last word.
- "No." or "Number" may come before an apartment's number. With no word such as Apt before it, it needs
  its capital and a digit after it, and can't follow a period.
- A number and a listed Lane with a first name, an initial or a title are offered as the person, not an
  address.
- An identifier that's spread over more than 512 bytes, apart from any heading, isn't found.

### Line numbers
- One or two digits that stand first on a line, after any spaces and before a space or tab, may be a
  line number. Inside a name, they may also follow a tab or ">", or be alone on the line. A phrase
  that's whole when they're skipped is found that way, in both searches, if the line breaks where it
  could with no numbers. Blank lines just before the digits don't end it.
- Digits that an identifier needs are hidden with it, as in "12 Elm Street", or "3-Mar-" and then "84".
- If it's whole both with the digits and without, or they could end it, they're a line number only if
  they're in sequence: the nearest line above that isn't blank is numbered, and they're the next number
  or 1. Spacing doesn't count. Otherwise they're hidden, and count toward the kind, the label and the
  search of the copies. In a list of addresses, that goes for each house number.
- The rule on sequence doesn't cover digits before an identifier, which stay.
- If digits that aren't in sequence end one identifier, and another goes on without them, as in
  "4111 1111" and then "9 1111 1111", both are offered.
- If the text holds one identifier with the digits skipped and another without, both are offered where
  each reaches beyond the other. If one is inside the other, I get the longer.
- A line that begins with an identifier's own digits isn't numbered, as far as that identifier goes. So
  the 07 is hidden in "06 12 34" and then "07 78".
- A hyphen at a line's end isn't dropped to make an identifier whole with the digits below it. "123-45-"
  and then "7 6789" are a Social Security number and a line number, not a phone number.
- If wrapped digits make a number a kind that I don't look for, as "123" and then "45 6789" do with only
  `find: phone`, it's still offered as the kind that it is without them, and they're hidden with it.

### Pages' headings and speakers' marks
- A heading is what stands between a numbered line and the next, if that one is numbered 1, and one to
  eight lines between them aren't blank. It may be any width. A "13" with a space after it is a numbered
  line.
- Each page's part of an identifier is a case that says "page break". Hiding the parts leaves the
  heading and the line number. The search of the copies follows a hidden number across a heading in the
  same way. A name is found part by part, and names and identifiers in a heading are cases too.
- If the text also reads as another identifier without skipping the heading, that's offered too, unless
  it's inside a part or adds only the next line's number to it. So "42" and then "1  Elm Street" also
  raise "1 Elm Street".
- If some line of a file begins with "Q." and some line with "A.", each after any line number or indent
  and before a space or tab, a "Q." or "A." in that place is a speaker's mark. Anywhere else it's an
  initial. Marks such as "A:" or a bare "A" aren't known.

### Possible names
- A word is letters, with any hyphen or apostrophe between them, less a possessive's ending. It counts
  if it begins with a capital, has two letters or more, and isn't a title, inside an identifier, or I'm,
  I'd, I'll or I've. "Don't" is a word like any other.
- If my files also have it in lower case between two spaces, it doesn't count where it's all in capitals
  or opens a sentence, unless it follows a title or an initial. A word opens a sentence if it's a file's
  first, or if ".", "?", "!" or ":" has come since the last word.
- An initial is one capital, though A and I need a period, and a speaker's mark is neither an initial
  nor a title. A word follows one if there's only a period, white space, a line number or quote marks
  between them.
- Counting words one space apart, with any initials between them, make one possible name. So "Linda" and
  a "Chavez" on the next line are two, and H on both makes two people. Of "Cha-" and then "vez", only
  Cha is asked about. One whose every word is already in a name's case isn't asked about.
- They come before the other cases, with those of several words first. Each wording is asked once for
  all the files, whatever its capitals, at its first place. Its count is of the places where that whole
  wording would be asked about, so the Chavez of "Linda Chavez" doesn't count toward Chavez.
- One counts as a case in the Case row and among the undecided, but not among those kept. K decides no
  other case, and doesn't limit the search of the copies.
- If I pass over "Linda Chavez" and then add Chavez, "Linda Chavez" isn't asked again. Its Chavez
  becomes a case, and the Linda stays in the copy.
- After O, 1 to 9 choose the person, 0 offers more, and a number that's nobody's leaves the offer open.
  Any other key cancels, and does nothing else.

### Adding a person
- T opens a row named Add at any time. What the list would refuse is refused, and so is a whole name that
  someone already has, whatever its capitals, accents or titles. A refusal closes the row.
- After an addition, the cases are those that the longer list would have given from the start, and both
  searches use it. I'm taken to the first that's undecided. U takes it back in one step, with the
  decisions that it undid.
- A decision on a case from the search of the copies stands, unless someone else could now be meant, or
  a new case overlaps it. It may then wait for the next W.
- If an addition leaves a letter or a digit that I hid in no case, or only in a case's margin, its old
  case is asked again, whole, after the others, and says "hidden before". That goes for "12 Lois Lane"
  when I add Lois Lane, and for a hidden name that an addition parts at a line number. If I hide both
  that and a new case inside it, the copy has both labels.
