# Reviews

Of the bugs below, two are still open: bug 3 of the second review, and bug 4 of the first where the next
line has a word other than "No." or "Number". A street in lower case is now a miss that README.md lists.

## 2027-01-07, of 76dd0b4

I ran the built program on a pseudo-terminal, with about 100 texts made by hand, 2,500 with names and
identifiers wrapped at random (plain, quoted, numbered and paged), and 1,000 sessions of random keys. I
also tried 3,000 files at once, files of up to 9 MB in awkward shapes, control characters, a changed
original, a removed folder, and a link in the folder. Nothing panicked or was slow, no original changed,
and the random sessions' copies kept all their lines.

Below, `\n` is a line break. Unless it says otherwise, the list has `person: Anna Alvarez`,
`person: Tom Alvarez` and `find: email, phone, ssn, date, address, account`, and every case is hidden.
Each run ended with "Copies written and searched. Nothing more was found."

### Bugs, worst first

**1. Ordinary street addresses are never offered, and stay in a copy that's called ready.**

- Input: each of these lines.

      She lives at 100 Ponce de Leon Avenue.
      He lives at 1200 Dr. Martin Luther King Jr. Drive.
      I live at 12 Gen. Lee Road.
      We live at 12 elm street.

- Right: an address case for each. Each has a house number and ends in a word such as Street, so none is
  among the misses that README.md tells her to listen for.
- Seen: no cases, and the copy is the original. "12 Isle of Wight Road", "12 Lewis and Clark Trail" and
  "4410 Maple Pkwy" are missed too.

**2. A number that wraps before one or two digits is taken for a different number.** Two numbers get one
label, one number gets two, and the search of the copies misses its digits.

- Input: three files, `Her number is +44\n20 7946 0958.\n`, `His number is +44\n29 7946 0958.\n` and
  `Her number is +44 20 7946 0958.\n`.
- Right: hers is Phone 1 both times, and his is Phone 2. The labels are to be consistent, and README.md
  says that no two identifiers share one. Each case is announced whole, and all its digits are hidden.
- Seen: her wrapped number and his are both [Phone 1], and hers on one line is [Phone 2]. So the copies
  say that the two share a phone. `100 West\n57 Street` and `100 West\n34 Street`, in a file each, also
  get one label.
- Input, with only `find: phone`: `Her number is +44\n20 7946 0958.\nThe log has 442079460958.\n`.
- Right: W raises 442079460958 as the digits of a hidden number, as it does if the first is on one line.
- Seen: W raises nothing, and the whole number stays in the copy.

**3. In a list with the surnames first, a shared surname is settled as the wrong person.**

- Input: `Alvarez, Anna\nAlvarez, Tom\n`, as in a list of witnesses. Numbered lines do the same.
- Right: both people are offered for the second Alvarez. SPEC.md says that a shared surname always needs a
  decision, and NOTES.md that everyone who has it is offered when the surname is first.
- Seen: the second case is "Anna Alvarez, full name of Anna Alvarez, line break", and 2 says "There is no
  choice 2". H gives `[Person 1], [Person 1]\n[Person 1], [Person 2]\n`, with Anna's label on Tom's
  surname. K leaves `Anna\nAlvarez` in the copy. No keys give the right copy.

**4. Hiding a real address takes the next line's number out of a transcript.**

- Input: ` 6   A.  At 12 Elm Street, Apartment\n 7   Number 4.\n 8   Q.  When?\n`. `Apt.` and then
  `No. 4`, or `Suite` and then `Two`, do the same.
- Right: the 7 stays. The ticket keeps line numbers, and README.md says that digits which could end the
  identifier above aren't part of it if that line has a number too.
- Seen: the only case is "12 Elm Street, Apartment 7". H makes the second line
  ` [Address 1]   Number 4.`. After K, W doesn't offer "12 Elm Street", and the address stays.

### Known gaps that could hurt, for the owner to decide

README.md or NOTES.md names each of these, or the rule behind it. I saw each, with no warning from the
program.

- **Other kinds of line number.** The margins `·7· · ·`, `7.`, `0012:03`, `101` and a number after a tab
  aren't known. `·7· · ·It is 123-45-\n·8· · ·6789.\n` has no case, so the whole SSN stays.
  `\t6\tIt is 555-010-\n\t7\t0199.\n` loses the 7 and keeps the 0199. Should it warn of such a file?
- **Hidden digits can stay.** `10 March 2020 I rang +44 20\n79 46 09 58 today\n` keeps the 79, though the
  case was announced with it. Any wrapped prose can have a line that begins with a date. This is NOTES.md's
  first open question.
- **Keeping a false case keeps a real identifier inside it.** `07  1234 5678 9012 it is\n` is offered only
  as a phone number. README.md says to keep a false case that's made with a line number, and then the
  account stays. Keeping the "account" `SSN-123-45-6789` likewise leaves an SSN that's hidden elsewhere.
- **A surname hyphenated across a heading stays.** `25  I saw Anna Alva-\n\f   Page 13\n 1  rez there.\n`
  hides only Anna.
- **An email address that wraps at a period is hidden in part.** `john.\nsmith@example.com` keeps
  "john.", and `jsmith@law.state.\nny.us` keeps "ny.us". README.md names only the second.
- **Words side by side are taken for one name.** In "I told Tom Alvarez was lying" and "I got an A.
  Alvarez left", only one Alvarez is offered, and no key offers the other.
- **Some numbers and dates aren't found,** such as "acct 1234 567 890", "XXX-XX-6789" and "4 March 84".

## 2027-01-08, of ad7ec02

The code is the same as in the review above, so I looked elsewhere, again in the built program. I tried
all 676 pairs of initials, lists in which one name resembles another, spelled-out names, other alphabets,
and a first search that takes a piece of what the second would find. I also tried 800 texts of odd Unicode
with random decisions and additions, editing in the Add row, changing a decision after W, tiny terminals,
signals, two runs on one folder, odd paths, and 2 to 7 MB of base64, tables, Chinese and white space.
Nothing panicked, and the 800 copies kept their lines. The only slow step took a list that nobody would
have: W needed 55 seconds for 2,000 people and 300,000 random words.

Below, `\n` is a line break, and every case is hidden. Unless a list is given, it's the one in the review
above. Each run ended with "Copies written and searched. Nothing more was found."

### Bugs, worst first

**1. The initials A.M., P.M. and U.S. are never offered, even when they're a listed person's.**

- Input: `The minor, A.M., told police.\n`, with `person: Anna Miller`.
- Right: a case for "A.M.", as there is for 673 of the 676 pairs. SPEC.md says that initials are found,
  and neither README.md nor NOTES.md names an exception. Court papers often name a child only this way.
- Seen: no case in either search, nor with `find: names`, and the copy is the original.
- Input: `J.A.M. and P.M.K. left.\n`, with `person: John Adam Miller` and `person: Paul Mark King`.
- Right: `[Person 1] and [Person 2] left.\n`.
- Seen: the only case is "J.A.", and the copy is `[Person 1]M. and P.M.K. left.\n`.

**2. Hiding a piece of a spelled-out name, or of a regrouped number, leaves the rest in the copy unasked.**

- Input: `It is spelled S-M-I-T-H.\n`, with `person: Sarah Marie Smith`.
- Right: all five letters are offered, by one search or the other. README.md says that the search of the
  copies finds a name that's spelled out, and witnesses are often asked to spell theirs.
- Seen: the only case is "S-M, initials of Sarah Marie Smith". After H, W raises nothing, and the copy is
  `It is spelled [Person 1]-I-T-H.\n`. The whole is raised only if she presses K on a piece of the very
  name that she wants hidden, and nothing tells her so.
- With `person: Christine Hart`, `C-H-R-I-S-T-I-N-E` becomes `[Person 1]-R-I-S-T-I-N-E`. With
  `person: Anna Alvarez` and `person: Linda Vance`, `A-L-V-A-R-E-Z` becomes `A-[Person 2]-A-R-E-Z`, under
  Linda's label.
- Input: `Account 12345678901234 is printed as 12345 678901234.\n`, with `find: account`.
- Right: all the digits are offered both times, as Account 1. README.md says that the search of the copies
  finds a hidden number in another grouping, as it does for `12345 67890 1234`.
- Seen: `Account [Account 1] is printed as 12345 [Account 2].\n`.

**3. A misspelled surname is offered only as someone else, if it happens to hold that person's name.**

- Input: `Mr. Johnsen came.\n`, with `person: John Baker`, `person: Anna Johnson` and
  `person: Tom Johnson`.
- Right: both Johnsons are offered, as they are when John Baker isn't listed. README.md says that a name
  misspelled by one letter is found, and SPEC.md that a shared surname always needs a decision.
- Seen: W raises "Johnsen, word holding the name of John Baker", and 2 says "There is no choice 2". H puts
  Baker's label on a Johnson, and K leaves the name in the copy. Likewise "Martines" is offered only as a
  listed Martin Lee, and not as a listed Rosa Martinez.
- With only John Baker listed, hide Johnsen, and then add Anna Johnson by T. It isn't asked again, though
  rule 10 of NOTES.md says that no decision stands on a name that could now mean her.

**4. Two more ordinary addresses stay, in whole or in part.** Try these with bug 1 of the review above.

- Input: `She lives at 4410 N.W. Maple Avenue.\n`, and `12 Elm Street, Apt. No. 4\n`.
- Right: one case for each, with the apartment, as NOTES.md defines an address. "4410 NW Maple Avenue"
  and "4410 N. Maple Avenue" are found, and README.md lists neither input among the misses.
- Seen: the first has no case. The second becomes `[Address 1], Apt. No. 4\n`.

### Gaps that could hurt, for the owner to decide

I saw each of these, with no warning from the program. README.md's lists of misses don't have them.

- **Double spacing with no line numbers.** `March 3,\n\n1984`, `4410 Maple\n\nAvenue`,
  `+44 20\n\n7946 0958` and `jsmith@\n\nexample.com` have no case, though `123-45-\n\n6789` has one. A test
  shows that it's deliberate for dates. But briefs are double-spaced, so should one blank line be crossed?
- **A saved email or web page passes for plain text.** With `person: José García`, `Jos=C3=A9 Garc=C3=ADa`
  and `Jos&eacute; Garc&iacute;a` stay, and so does the SSN in `123-45-=\n6789`. Should such a file be
  refused, as UTF-16 is?
- **Invisible characters inside a number.** With `find: ssn`, a soft hyphen or a zero-width space in
  "123-45-6789" leaves it with no case. She can't hear that it's there.
- **Initials with an unlisted middle name.** "T.J.A." stays for Tom Alvarez, though "Tom J. Alvarez" is
  found. "M.O'B." stays for Mary O'Brien.
- **A caption in capitals.** With Tom and Victor Alvarez listed, "SMITH V. ALVAREZ" is offered only as
  Victor, and becomes "SMITH [Person 2]".
- **A date as a form prints it.** "12 / 24 / 1984" has no case.
- **Labels can say whose a hidden address is.** Keep `tom.alvarez@example.com`, hide the two names that W
  raises in it, and then go back and hide the address. The copy has the email's label and both of theirs.
