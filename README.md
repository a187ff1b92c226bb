# Redact by Ear

Removes private details from text files, one case at a time, on a screen laid out for a screen
reader. You list people and kinds of identifiers. It asks about each place where one appears, writes
copies with labels such as [Person 1], and searches those copies for anything missed.

## Running it

    stet build
    tmp/main --list demo/list.txt --out tmp/copies demo/letter.txt demo/notes.txt

The files have to be plain UTF-8 text, and the folder for the copies has to be new or empty. The
list looks like this, with the first name first, and a person's other names after semicolons:

    person: Maria Elena Alvarez; Mari
    person: Tom Alvarez
    find: names, email, phone, ssn, date, address, account

A title such as Dr is left out of a listed name. Hon is a title only when it has a period after it, and
is otherwise a name. In a file, "Hon." before a shared surname doesn't settle it. If someone is called
Hon, that word is offered as them even there, since it may end a sentence, so keep it if it's the title.

Each case fills the same five rows, and longer answers follow in a row named Detail:

    Status: Hidden as Phone 1.
    Case: 7 of 13, line 5 of demo/letter.txt.
    Sentence: The officer's notes say only that [Alvarez] refused to answer.
    Found: Alvarez, surname, shared by 2 people.
    Decision: needed. Press 1 for Maria Elena Alvarez, 2 for Tom Alvarez, K to keep.

## Keys

- H hides the phrase, and K keeps it.
- 1 to 9 hide it as one of the people offered. 0 offers more, if there are over nine.
- C gives more context, and more again each time.
- S spells the phrase. A second S spells it as Alfa, Bravo.
- A repeats your last decision for the same wording, but never for a shared name.
- On a possible name, H adds a new person, O adds another name for someone, and K passes it over.
- T adds a person whom you type.
- U undoes. N or Right goes to the next case, and P or Left to the previous one.
- L lists the people, and the ways that each is named.
- R reads the whole case again, uncut. Space turns the page of a long answer.
- W writes the copies and searches them. What it finds joins the queue. Decide those, and press W
  again.
- Question mark lists the keys, and Q quits. Decisions aren't saved from one run to the next.

The copies are named document-1.txt, document-2.txt and so on. The exit code is 0 if they're ready
to share, 1 if you quit before that, and 2 if the program couldn't start.

A file that already has a label is refused, since its [Person 1] may not be this run's. You're told the
file, the line and the first label, and nothing is written. Start from the original. A label is Person,
Email, SSN, Date, Phone, Address or Account, a space and a number, in square brackets. One that has been
changed, as in "[person 1]", or broken across lines, isn't noticed.

## The lines stay as they were

A copy can be cited by its original's pages and lines. A phrase that runs over several lines is one
case, and if you hide it, its label stands on each line that held a part of it:

     6   A.  I saw [Person 1]
     7   [Person 1]'s car.

Each line break stays, with the white space before it and any blank lines after it. So does the next
line's margin: its indent, its line number or an email's ">" marks. A hyphen or a comma at the break
goes with its part.

Digits that begin a line are hidden if the identifier needs them, as it does the 84 of "3-Mar-" and then
"84". So keep a false case that's made with a line number, or that line loses its number.

If a wrapped identifier is whole both with the digits and without, as in "+44" and then "20 7946 0958",
they're a line number only if they're in sequence. That means that the nearest line above that isn't
blank is numbered, and they're the next number or 1. Spacing doesn't count. Otherwise they're hidden, and
count toward the kind, the label and the search of the copies.

Where the rule stops:

- Plain text can be in sequence by chance. The 20 stays if the line above begins "19 people".
- A real line number that's out of sequence is hidden if the identifier is whole with it, and that
  changes the label.
- If such digits end one identifier, and another goes on without them, as in "P.O. Box" and then
  "12 345", you're asked about both. Keep the false one, and hide the other.

## Adding a person

At any time, T opens a row named Add. Type what would follow `person:` in the list. Backspace rubs out,
Enter adds and Escape cancels. What the list would refuse is refused, and so is a whole name that
someone already has. After you add a person or a name, by T, H or O:

- The cases are those that the longer list would have given from the start, and both searches use it.
  A new person has the next number, and no label changes.
- A decision stands if its case has the same place and the same choices. Every other case is undecided,
  and you're taken to the first. One from the search of the copies may wait for the next W.
- Nothing that you hid is uncovered unless you're asked about it. If you hid "12 Lois Lane" and then add
  Lois Lane, you're asked about the name, and again about the address, which says "hidden before".
- The copies aren't ready until the next W.
- U takes the addition back in one step, and restores the decisions that it undid.

Your list's file is never changed. When you leave, by Q or Ctrl-C, the `person:` line of everyone added
or changed is printed, in the order of their numbers. Put each in your list, at the end or in place of
that person's old line, and a later run gives the same labels.

## What it finds

The first search finds full names, their parts, initials, possessives and names broken across lines,
whatever their case or accents. The search of the copies also finds a name that's inside a longer
word or a kept identifier, misspelled by one letter, or spelled out, and the digits of a hidden
number in another grouping. Neither finds a name that isn't listed, which is what possible names are
for, or a description such as "her brother".

"A.M.", "P.M." and "U.S." are offered like any other initials where they fit a listed person, even after a
number. Keep those that are a time or a country, and take care with the key A, which can't tell them apart. Their
second letter never begins a name, so "9 A.M. Alvarez" isn't taken for M. Alvarez. In lower case they
aren't initials.

If other digits and the start of an identifier look like one, as "101 1984" does in "Room 101
1984-03-03", you're asked about both. Keep the false one, and hide the other.

These aren't found, so listen for them yourself:

- An account number that has spaces but isn't in groups of four, and the last four digits of a number
  alone.
- A date that's all in words, has a range of days, or is written "1984 March 3".
- A street in lower case, such as "12 elm street".
- A street with no word such as Street or Road at its end, as with Broadway.
- An address that ends in the words "The Court", in any case, since that's the judge. A real "4 The
  Court" is found only with an apartment after it.

### Spelled-out names and regrouped numbers

The letters inside a listed name that's spelled out, as in "S-M-I-T-H", aren't anyone's initials. W offers
the name as one case.

A piece of such a name, or of a hidden number in another grouping, may still be offered as something
else, as "678901234" is in "12345 678901234". Whatever you decide about it, if a letter or digit is left,
W offers the whole as that person or number. If you hide both, the copy has both labels. For just one, go
back and keep the piece.

Where the rule stops:

- Initials that take in all of a name's letters, as "J.A.L." does those of Al, are still offered. So are
  those that only spell two or three letters by chance, as "T.A., N.N." does Ann.
- The pieces may be 4 bytes apart, not counting the white space and line number where a line breaks.
- A number has to have 7 digits or more, and be a phone, account or Social Security number.
- A name isn't followed across a page's heading, and nothing is across a speaker's mark.

### Lists with the surnames first

If a shared surname begins a line, after any margin, and a comma and a capital follow it, neither search
joins it to a name on the line above. So each Alvarez here asks who is meant:

    Alvarez, Anna
    Alvarez, Tom

That also parts a real name, such as "Anna" and then "Alvarez, Tom said". Other wrapped names stay whole.

Where the rule stops:

- A surname further along a line is still joined to a first name before it, as in a list with two columns.
- So is one that isn't shared, or has a word before its comma that isn't in the listed name.
- An address still takes a surname such as Lane from the next line. If it's a false one, keep it, and the
  search of the copies asks about the name.

### Possible names

With `find: names`, you're first asked about capitalized words that may be people you didn't list:

    Found: Linda Chavez, possible name, 3 times.
    Decision: needed. H adds it as Person 3, O as another name, K passes it over.

- A word is letters, with any hyphen or apostrophe between them, less a possessive's ending. It counts
  if it begins with a capital, has two letters or more, and isn't a title, inside an identifier, or
  "I'm" and its like.
- If your files also have it in lower case between two spaces, it doesn't count where it's all in
  capitals or opens a sentence, unless it follows a title or an initial. A speaker's mark is neither. A
  word opens a sentence if it's a file's first, or if ".", "?", "!" or ":" has come since the last word.
- Counting words one space apart, with any initials between them, make one possible name. It isn't
  asked about if every word is already in a name's case.
- Each wording is asked once for all the files, whatever its capitals, at its first place. Those of
  several words come first.

After O, press 1 to 9 for the person, or 0 for more people. Any other key cancels. K decides no other
case, and doesn't limit the search of the copies. A doesn't work on a possible name, and W waits for it.

These names are missed, so listen for them, and add them by T:

- A name in lower case, such as "bell hooks", or in a script with no capitals, such as Chinese.
- One whose word begins in lower case, such as "al-Hassan" or "d'Angelo".
- A name that's also an ordinary word in your files, if it only ever opens a sentence or is in capitals,
  as in "Mark left." or "BAKER:".
- Initials alone, as in "L.C.", and a name that's spelled like a title, such as Miss.
- A name that's only inside an identifier, even one that you keep, such as "Linda@example.com", or the
  false address "12  Linda Lane said".
- One that's taken for a listed person's middle name, as Rosa is in "Tom Rosa Alvarez".

And these aren't asked about whole. H would add just that wording, so type the name instead:

- A line break, two spaces or a particle such as "de" parts a name in two. Of "Cha-" with "vez" on the
  next line, only Cha is asked about.
- A capitalized word beside a name goes with it, as in "Officer Linda Chavez".

### Street addresses

An address is a house number, a street's name, an ending such as Street, Pkwy or Hwy, and any apartment.
It's one case, across lines too.

- The name has up to six words, each beginning with a capital or a digit.
- "de", "del", "la", "of", "the" and "and" may stand among them, but not first or last. They count toward
  the six.
- Words of one or two letters may have a period, and so may Gen., Rev., N.E., N.W., S.E. and S.W. A comma
  may come before Jr.
- "No." or "Number" may come before an apartment's number, as in "Apt. No. 4".

Where the rules stop:

- A street in lower case isn't found, and nor is one with another small word or another abbreviation, such
  as "12 Capt. Cook Road".
- Once a street could have ended, "and", "the" or a period ends it. So only "12 Elm Street" is offered of
  "12 Elm Street and Oak Avenue", and "12 Mount St" of "12 Mount St. Helens Road". It does go on past
  "of the", Jr., and a Dr. or St. that has only directions, Gen. or Rev. before it.
- In a name of five or six words, or one with a small word, a number has to follow Route or be the last
  word. Elsewhere it's taken for another address's house number, or a date's year.
- With no word such as Apt before it, "No." or "Number" needs its capital and a digit after it, and can't
  follow a period. A case's number straight after an address is taken for an apartment's.
- "Apt. No. 4" and "Apt. 4", or "N.W." and "NW", get different labels.

### Accounts in groups, and post office boxes

These are found across line breaks too:

- Three or more groups of four digits, one space apart, are an account. The last may be shorter.
- So is an IBAN: two capitals and two digits, then three or more groups of four capitals or digits.
  The last may be shorter, and has a digit in it.
- "P.O. Box", "PO Box" or "Post Office Box", in any case, and a number are an address.

An account has the same label with or without its spaces, and a box has one however it's written.

Where the rules stop:

- What reads as a phone number is one, if you look for those. That goes for "0123 4567 8901", and for
  groups straight after a line number such as 07. Nine to eleven digits with no spaces are a Social
  Security or phone number, so they don't share a label with the same digits in groups.
- Any four groups of four digits are a card's number, which ends there, even if they're on two lines
  of a list. A fifth full group is offered in a second case, but a shorter one stays, as the 12 of
  "12/27" does.
- Two groups, groups that are two spaces apart, "Box 12" and "P.O. Box No. 12" aren't found. Nor are
  the letters of an IBAN in lower case.

### Line numbers

One or two digits that stand first on a line, after any spaces and before a space or tab, may be a
line number. A name or identifier that's whole when they're skipped is found that way, in both
searches, with the kind and label that it has on one line. An identifier that's whole with them too goes
by the rule on sequence, under "The lines stay as they were". Blank lines just before the number don't
end a phrase. A line number stays in the copy, whether it's inside the phrase or before it. Otherwise the
digits are ordinary text, so "12 Elm Street" at the start of a line is an address.

Skipping never loses an identifier:

- If the text holds one identifier with the digits skipped and another without, and each reaches
  beyond the other, you're asked about both. If one is inside the other, you get the longer.
- Digits that could end the identifier above them, as 78 could "06 12 34 56", are part of it unless
  they're in sequence.
- In a list of addresses, a house number isn't skipped unless it's in sequence.

Where the rule stops:

- Three digits, "12.", a number alone on its line, or one after a tab or ">" isn't a line number.
- An identifier that's spread over more than 512 bytes, apart from any heading, isn't found.
- A line has to break where it could with no numbers. An email address isn't followed once it looks
  complete, or a number that begins with + or 0 once it has ten digits. An email address that breaks
  twice after its @ isn't found.
- Digits that only look like a line number stay, such as the 1 of "1 555-010-0199" at a line's start.
  So do any words between them and a house number, such as the "12 Route" of "12 Route 9 Access Road".
- If you look for addresses, a line number and words such as "Then Lane" or "In the Trial Court" are
  offered as one. Keep it, and the search of the copies asks about any name in it. A listed Lane with a
  first name, an initial or a title is offered as the person.

### Pages' headings

A page's heading is what stands between a numbered line and the next numbered line, if that one is
numbered 1, and at most eight lines between them aren't blank. An identifier that's whole when the
heading and the 1 are skipped is found that way, however wide the heading is.

Its part on each page is a case, with the kind and label that the whole has on one line, and the Found
row says "page break". Hiding the parts leaves the heading and the line number in place. Names and
identifiers in a heading are cases too. The search of the copies follows the digits of a hidden number
across a heading in the same way.

If the text also reads as another identifier without skipping, you're asked about both, unless that one
is inside a part, or adds only the next line's number to it. So "42" on one page and "1  Elm Street" on
the next also raise "1 Elm Street". Keep the false one, and hide the parts.

Where the rule stops:

- A name is found part by part, so one that's hyphenated across a heading may be missed.
- Pages without line numbers have no headings, and nor has one whose first line isn't numbered 1.
- A line such as "13  Smith v. Jones", or a "13" with a space after it, is a numbered line. Nothing is
  followed past it from above the heading.
- Blank lines alone aren't a heading. An identifier runs across them as it does between any two
  numbered lines, in one case.

### Speakers' marks

In a file where some line begins with "Q." and some line begins with "A.", each after any line number
or indent and followed by a space or tab, a "Q." or "A." in that place is a speaker's mark. It's never
an initial or any part of a case, and it stays in the copy. So the answer "A.  Alvarez." asks which
Alvarez is meant.

Where the rule stops:

- Anywhere else on a line, and in a file without both marks, "A." is an initial. Marks such as "A:"
  or a bare "A" aren't known.
- In a file with both, a real initial that begins a line is taken for a mark, and stays in the copy.
- No name or identifier runs across a mark, so a street that's an answer by itself, with no house
  number, isn't found.

## What's proved

These hold for any list, files and keys, but not for a step that ends in an internal error (a panic).
They're about what's done with a case once it's found. That every private detail is found isn't proved,
and REVIEWS.md lists known bugs and misses.

**The copies**

- A copy is its original, except that the label you chose replaces each hidden phrase, on every line
  that held a part of it. Apart from the labels, the line breaks and the margins, it would be the same
  whatever those phrases had said.
- A hidden phrase on one line is left out whole. Of one on several lines, no ASCII letter, digit or
  punctuation stays, except a margin's ">" marks and digits that are taken for a line number. Other
  alphabets are only tested there.
- A copy has as many lines and pages as its original, and whatever you didn't hide stays on its line.
  That's proved for line feeds, carriage returns and form feeds. Rarer line breaks are only tested.
- No copy is saved while any case is undecided, even a possible name.

Telling which digits are a line number is only tested, and can go wrong both ways. Two digits of a
hidden number can stay at the start of a line, and a line can lose its number.

**Who is meant**

- If a name's case is just one word of a listed name, such as "Alvarez", everyone who has that word as a
  first name, middle name or surname is offered, in either search.
- If a case offers several people, its decision changes only when you keep it or choose a person while
  it's the current case, or when you undo. An addition can also make it undecided.
- When the first search matches a longer phrase, the match has everyone whose name fits all of it. If
  only a surname fits, it has everyone who is called that.

Reading the list, telling where a name begins and ends, and turning a match into a case are only tested.
So is who a longer word or a misspelling could mean. A shared surname that's wrongly joined to a first
name or an initial before it is offered as that person alone. A name inside an identifier that you hide
goes with it, and isn't asked about.

**Labels**

- No two listed people have the same label. A person's label depends only on their place in the list,
  which never changes during a run. The list is only added to, and only U takes an addition back.
- Identifiers that the program takes to be different have different labels, and those don't change as
  more are found or people are added. Telling whether two are the same is only tested, and can go wrong
  where a line breaks inside one. Two numbers can then share a label, or one can have two.
- A case is only hidden under one of the labels offered for it, and choosing a number picks the label
  with that number. Reading the key, and announcing the right name for each number, are only tested.

**Adding**

- An addition decides nothing for you. A decision stands only if its case has the same place and offers
  the same people as before.
- Each letter or digit that you had hidden is still hidden, or waits for your decision in a case that
  would hide it. That stays so through any more additions.
- A case from the first search keeps its decision if it has the same place and offers the same people.
  For cases from the search of the copies, that's only tested.

**Ready to share**

- The copies become ready only when W has just saved every one from your latest decisions, and the
  search of them has raised nothing. They stay ready only while the decisions and the list don't
  change. A later change to the folder by something else isn't noticed.
- That search is given all the text of each copy, apart from the labels and what's taken for a speaker's
  mark.
- It raises nothing only if each thing that it found lies in one case that you kept. So if you keep an
  identifier, you aren't asked about another identifier inside it.

What that search finds in the text is only tested, so ready doesn't mean that nothing private is left.

## What's only tested

Besides the parts named above: finding names, possible names and identifiers, line numbers, pages'
headings and speakers' marks, lists with the surnames first, offering the rest of a piece,
refusing a file that has a label, that A and U do all that they should,
the lines that are printed for your list, and the screen. Drawn tests break sample names and
identifiers at each place, with line numbers and without, break the identifiers by headings too, compare
copies with their originals line by line, list a surname in many ways, make up addresses and lists of
witnesses, hide or keep pieces of names and numbers, add people between other steps, and write with a
failing disk. Every pair of initials is tried. The tests check what's written to the terminal, but no real
screen reader has been tried. A 10 MB transcript with 100 listed people takes 2 to 7 seconds to open, and
as long to write or to add a person. With 50,000 cases, each addition keeps about 11 MB for U.

## What's checked on every run

Each copy is read back and compared with what was meant. The program may only write inside the folder
for the copies, and refuses one that isn't empty, which is what keeps your originals as they are.
