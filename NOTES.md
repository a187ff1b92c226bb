# Notes

## Rules that must always hold
1. No character of a phrase that I hid survives at that place in the copy, and nothing else in the
   file changes. The line breaks and margins that it runs across aren't part of it.
2. A copy has as many lines as its original, and whatever I didn't hide is on the same line.
3. A surname that two listed people share is never hidden or kept until I decide that very case, with
   everyone who has it on offer. A speaker's mark before it is in no case and doesn't settle it, and nor
   does the line above in a list with the surnames first.
4. Each person has one label in all the files, and no two people have the same one in a copy.
5. No copy is written while a case is undecided, and I'm never told that the copies are ready unless
   they hold my latest decisions and have been searched.
6. My originals and the list's file are never changed, and no `person:` line is written in the copies'
   folder.
7. Everything is said in words, and never by color or position alone.
8. A name or an identifier that's broken across lines is offered whole, with the label that it has on one
   line, and all of it is hidden but what the rules call a line number. An identifier that's broken by a
   page's heading is offered on both pages, with that label.
9. Taking digits for a line number, or lines for a heading, never leaves an identifier unoffered.
10. After I add someone, no earlier decision stands on a name that could now mean them. Adding never
    changes a label, loses an unaffected decision, or silently uncovers what I hid.
11. Hiding a piece of a spelled-out name or a regrouped number never stops the rest from being offered.

## Other rules
- People are numbered by their order in the list, so the same list gives the same labels in a later
  run. Someone who is added has the next number. Identifiers are numbered as they're first seen in a
  run, kept ones included, so an addition that ends an address's case leaves a gap in the numbers.
- Digits just before a phone number may be taken as part of it, as in "02134 555-010-0199". It then
  gets a label of its own.
- The rule on sequence doesn't cover digits before an identifier. They stay, as the 1 does of a line that
  begins "1 555-010-0199".
- If digits that aren't in sequence end one identifier, and another goes on without them, as in
  "4111 1111" and then "9 1111 1111", both are offered.
- A line that begins with an identifier's own digits isn't numbered, as far as that identifier goes. So
  the 07 is hidden in "06 12 34" and then "07 78".
- A hyphen at a line's end isn't dropped to make an identifier whole with the digits below it. "123-45-"
  and then "7 6789" are a Social Security number and a line number, not a phone number.
- If wrapped digits make a number a kind that you don't look for, as "123" and then "45 6789" do with only
  `find: phone`, it's still offered as the kind that it is without them, and they're hidden with it.
- A title and a possessive's ending stay beside a label, as in "Mr. [Person 1]'s".
- Inside a name, one or two digits that begin a line also stay after a tab or ">", or alone on the line.
- A first or listed middle name, or a real initial, settles a shared surname, as in "M. Alvarez". A
  title never does, and nor does a particle or a suffix alone, as in "de la Cruz" or "Cruz, Esq.".
  A particle has to be in lower case in the list, and is otherwise a middle name.
- Capitals that may be something else are hidden with the surname after them, but don't settle it.
  That goes for a letter after a number, a stray capital or a word such as Exhibit, for one that's
  joined to the word before, as in "AT&T", and for several run together before a surname in capitals.
  The title in "MS. SMITH" and the T of "DIDN'T" aren't initials at all.
- Any name or initials that fit two people are treated like a shared surname. So is a name whose
  letters spell someone else's, as "Van Dijk" does Vandijk, or "M.A." does Ma, and one that a line
  breaks into someone else's with no hyphen, as "Paul" and "a" do Paula. Hiding that hides both pieces.
- With a middle name that isn't listed, or with the surname first, everyone who has that surname is
  offered, since "Tom V. Alvarez" and "Alvarez, M." may not be one name.
- The second letter of "A.M.", "P.M." or "U.S." may be an unlisted middle initial, as in "A.M. Alvarez" for
  Anna Alvarez, but not after a number.
- At the start of a list's line, any later parts of a name that fit two people count as a shared surname,
  such as "Garcia Lopez" or "Garcia".
- A listed "Hon Ruth Lee", with no period, is also looked for as Ruth Lee, so "R.L." is a case.
- Names are found in lower case too, so a listed Will raises every "will". A keeps them all, and
  leaves "Will" alone.
- Initials have to be capitals. One initial alone isn't a case.
- The search of the copies looks inside words for names of 4 letters or more, and for misspellings of
  those with 5 or more. A misspelling has to begin with a capital.
- Two letters with a period between them may be initials even if they spell a name. So may two or three
  that run on into other single capitals.
- The pieces of a spelled-out name or a regrouped number may be 4 bytes apart. Where a line breaks,
  white space and a line number don't count toward that.
- A date needs a day, a month and a year, and months are in English. Beside a month's name, a year of
  two digits needs an apostrophe or a hyphen, as in "3-Mar-84". One date written in two formats
  gets two labels.
- An address is a house number, a street and any apartment. The town and postal code stay, and so
  does a direction such as NW with no apartment after it.
- A long street name doesn't run past an ending with "and", or take in a date or a second address. So
  neither "12 Elm Street and Oak Avenue" nor "3 March 2019 the Supreme Court" is one street.
- A phone number is in a North American form, or begins with + or 0. Besides those in groups, an
  account number is any run of letters, digits and hyphens with at least 6 digits. An en dash ends the
  run.
- For possible names, "I'm and its like" are I'm, I'd, I'll and I've. "Don't" is a word like any other.
  An initial is one capital, though A and I need a period. A word follows a title or an initial if
  there's only a period, white space, a line number or an email's quote marks between them.
- Only one space joins a possible name, so "Linda" and a "Chavez" on the next line are two, and H on
  both makes two people.
- If I pass over "Linda Chavez" and then add Chavez, "Linda Chavez" isn't asked again. Its Chavez becomes
  a case, and the Linda stays in the copy.
- A possible name's count is of the places where that whole wording would be asked about, so the
  Chavez of "Linda Chavez" doesn't count toward Chavez.
- A possible name counts as a case in the Case row and among the undecided, but not among those kept.
- After O, a number that's nobody's leaves the offer open. A key that cancels does nothing else.
- A refusal closes the Add row. Two whole names are the same whatever their capitals, accents or titles.
- A decision on a case from the search of the copies stands after an addition, unless someone else
  could now be meant, or a new case overlaps it.
- If an addition leaves a letter or a digit that I hid in no case, or only in a case's margin, its old
  case is asked again, whole, after the others. If I hide both that and a new case inside it, the copy
  has both labels. That also goes for a hidden name that an addition parts at a line number.
- Copies in which the search found more stay in the folder, called not ready, until W replaces them.
- Any decision, addition or undo after W means that the copies aren't ready until the next W, even
  if it puts back what was written.
- Q asks for a Y unless the copies are ready. Ctrl-C doesn't ask, and exits with 130.
