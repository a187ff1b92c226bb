# Notes

## Open questions
- Where skipping a line number would lose an identifier that's found without skipping, which wins?
  For now nothing is lost, in the ways that README.md lists under "Line numbers". So two cases can
  overlap, and the 78 under "06 12 34 56" is hidden unless the line above has a number too.
- Does an indented "Q." or "A." with no line number begin its line? For now it does, since that asks
  who is meant and doesn't guess.
- With Lois Lane listed, is "12  Then Lane" an address, or a line number and her surname? For now it's
  an address, like "12 Elm Lane", and she gets her own label there only if that case is kept. "12 Lois
  Lane" and "12 Ms. Lane" are the person, so if there's such a street, its house number stays.
- Should an identifier be followed across a page's heading, or a line number of three digits? For now
  it isn't, so part of a number that's broken there can stay in a ready copy.
- Which other forms should be found? README.md lists some that aren't, such as an IBAN in groups.
- Should the "john." at the end of a line be hidden with "smith@example.com" on the next? For now it
  stays, since it may end a sentence.
- Should a file that already has labels, from an earlier run, be refused? For now they stay, so its
  [Person 1] may not be this run's.
- Is the Hon of a listed "Hon Lee" a title or a first name? For now it's a title, and isn't looked for.

## Rules that must always hold
1. No character of a phrase that I hid survives at that place in the copy, and nothing else in the
   file changes.
2. A surname that two listed people share is never hidden or kept until I decide that very case.
3. Each person has one label in all the files, and no two people have the same one.
4. No copy is written while a case is undecided, and I'm never told that the copies are ready unless
   they hold my latest decisions and have been searched.
5. My originals are never changed.
6. Everything is said in words, and never by color or position alone.
7. A name or an identifier broken across two numbered lines is offered whole, with the label that it
   has on one line.
8. Taking digits for a line number never leaves an identifier unoffered.
9. A speaker's mark is in no case, and a shared surname after one needs its own decision, with
   everyone who has it on offer.

## Other rules
- People are numbered by their order in the list, so the same list gives the same labels in a later
  run. Identifiers are numbered as they're first seen in a run, kept ones included.
- Digits just before a phone number may be taken as part of it, as in "02134 555-010-0199". It then
  gets a label of its own.
- A label replaces the whole phrase, with any line break, quote marks or transcript line number
  inside it. A title and a possessive's ending stay, as in "Mr. [Person 1]'s".
- A first or listed middle name, or a real initial, settles a shared surname, as in "M. Alvarez". A
  title never does, and nor does a particle or a suffix alone, as in "de la Cruz" or "Cruz, Esq.".
  A particle has to be in lower case in the list, and is otherwise a middle name.
- Capitals that may be something else are hidden with the surname after them, but don't settle it.
  That goes for a letter after a number, a stray capital or a word such as Exhibit, for one that's
  joined to the word before, as in "AT&T", and for several run together before a surname in capitals.
  The title in "MS. SMITH" and the T of "DIDN'T" aren't initials at all.
- Any name or initials that fit two people are treated like a shared surname. So is a name whose
  letters spell someone else's, as "Van Dijk" does Vandijk, or "M.A." does Ma, and one that a line
  breaks into someone else's with no hyphen, as "Paul" and "a" do Paula. Hiding that hides both pieces.
- With a middle name that isn't listed, or with the surname first, everyone who has that surname is
  offered, since "Tom V. Alvarez" and "Alvarez, M." may not be one name.
- Names are found in lower case too, so a listed Will raises every "will". A keeps them all, and
  leaves "Will" alone.
- Initials have to be capitals. One initial alone isn't a case.
- The search of the copies looks inside words for names of 4 letters or more, and for misspellings of
  those with 5 or more. A misspelling has to begin with a capital.
- The pieces of a spelled-out name or a regrouped number may be 4 bytes apart. Where a line breaks,
  white space and a line number don't count toward that.
- A date needs a day, a month and a year, and months are in English. Beside a month's name, a year of
  two digits needs an apostrophe or a hyphen, as in "3-Mar-84". One date written in two formats
  gets two labels.
- An address is a house number, a street and any apartment. The town and postal code stay, and so
  does a direction such as NW with no apartment after it.
- A phone number is in a North American form, or begins with + or 0. An account number is a card's
  number, or any run of letters, digits and hyphens with at least 6 digits. An en dash ends the run.
- Copies in which the search found more stay in the folder, called not ready, until W replaces them.
- Any decision or undo after W means that the copies aren't ready until the next W, even if it puts
  back what was written.
- Q asks for a Y unless the copies are ready. Ctrl-C doesn't ask, and exits with 130.
