# Redact by Ear

Redact by Ear helps you remove private details from text files before you share them. It runs in a
terminal, and is laid out for a screen reader. You give it a list of people and of kinds of identifiers,
such as phone numbers. It shows you each place where one appears, which it calls a case, and you press a
key to hide it or keep it. Then it writes copies with labels such as [Person 1], and searches those
copies for anything missed. Your originals are never changed.

It can't find everything. Before you share a copy, read "What to listen for yourself".

## Try it

The file demo/list.txt says what to look for:

    # One line for each person, with any other names after semicolons.
    person: Maria Elena Alvarez; Mari
    person: Tom Alvarez
    person: Sean O'Brien
    find: email, phone, ssn, date, address, account

The file demo/notes.txt is the text to redact:

    Call with Mari. She confirms that T. Alvarez's number is 555.010.0199.
    Sean O'Bri-
    en has the file. The police report spells her name Alvares.
    Initialed M.E.A.

In the project's folder, build the program and start it:

    stet build
    tmp/main --list demo/list.txt --out tmp/copies demo/notes.txt

Every case fills the same five rows. This is the first:

    Status: 5 cases in 1 file. Question mark lists the keys.
    Case: 1 of 5, line 1 of demo/notes.txt.
    Sentence: Call with [Mari].
    Found: Mari, name of Maria Elena Alvarez.
    Decision: needed. H hides it as Person 1, K keeps it.

1. Press H five times, to hide each case.
2. Press W to write the copy. Searching it finds the misspelled "Alvares", which could be either Alvarez.
3. Press 1 to hide that as Maria.
4. Press W again. This time nothing more is found.
5. Press Q to quit.

The copy is tmp/copies/document-1.txt:

    Call with [Person 1]. She confirms that [Person 2]'s number is [Phone 1].
    [Person 3]
    [Person 3] has the file. The police report spells her name [Person 1].
    Initialed [Person 1]

A copy keeps its original's pages and lines, so you can cite it by them. That's why Sean's label stands
on both lines that held a part of his name. For a longer example, add demo/letter.txt to the command,
and choose a new folder.

## Use it on your own files

Write a list like the one above, with each person's first name first. Add `names` to its `find:` line to
be asked also about capitalized words that may be people you didn't list. These are called possible
names.

Name as many files as you like. They have to be plain UTF-8 text, and one that already has a label is
refused, so start from the original. The folder for the copies has to be new or empty. The copies are
named document-1.txt, document-2.txt and so on, and each person has one label in all of them.

Decisions aren't saved from one run to the next. The exit code is 0 if the copies are ready to share, 1
if you quit before that, and 2 if the program couldn't start.

### The keys

- H hides the phrase, and K keeps it.
- 1 to 9 hide it as one of the people offered. 0 offers more, if there are over nine.
- C gives more context, and more again each time. Long answers come in a sixth row, named Detail.
- S spells the phrase. A second S spells it as Alfa, Bravo.
- A repeats your last decision for the same wording, but never for a shared name or a possible name.
- On a possible name, H adds a new person, O adds another name for someone, and K passes it over.
- T adds a person. Type what would follow `person:` in the list. Backspace rubs out, Enter adds and
  Escape cancels.
- U undoes a decision or an addition. N or Right goes to the next case, and P or Left to the previous
  one.
- L lists the people, and the ways that each is named.
- R reads the whole case again, uncut. Space turns the page of a long answer.
- W writes the copies and searches them, once every case is decided. What it finds joins the queue.
  Decide those, and press W again.
- Question mark lists the keys, and Q quits.

After you add someone, you're asked again about any case that the addition changed. Your list's file is
never changed. When you leave, the `person:` line of everyone added or changed is printed. Put each in
your list, at the end or in place of that person's old line, and a later run gives the same labels.

### What it finds

The first search finds full names, their parts, initials and possessives, whatever their case or
accents. It finds email addresses, phone and Social Security numbers, dates, street addresses, post
office boxes, and account numbers, including cards and IBANs. It follows these across line breaks and a
transcript's line numbers, and follows an identifier across a page's heading. The Q. and A. of a
transcript aren't taken for initials.

The search of the copies also finds a name that's inside a longer word or a kept identifier, misspelled
by one letter, or spelled out. It finds the digits of a hidden number in another grouping too.

NOTES.md has the exact rules.

## What to listen for yourself

These are the known limits. The program gives no warning of them, and may still call the copies ready.

### Files that it reads badly

Each of these can leave a whole identifier, or a part of one, in a ready copy.

- A transcript may have a margin that isn't known: middle dots, as in "·7· · ·", a number after a tab or
  ">", a number alone on its line, or one such as "7.", "101" or "0012:03". An identifier that wraps
  there is missed, or is hidden along with the line's number.
- In double spacing with no line numbers, most identifiers aren't followed across the blank line. That
  goes for "March 3," above "1984".
- A saved email or web page passes for plain text, but what's encoded in it isn't found, such as
  "Jos=C3=A9", "Jos&eacute;", or a number that wraps with an equals sign.
- An invisible character inside a number, such as a soft hyphen or a zero-width space, hides it from the
  search. You can't hear that it's there.
- Nothing is followed across a speaker's mark, across the heading of a page whose lines aren't numbered
  from 1, or past a heading's line that looks numbered, such as "13  Smith v. Jones".

### Names that it misses

- It misses a description, such as "her brother". It misses anyone whom you didn't list, unless you look
  for possible names. Add such a person by T.
- Possible names don't include one in lower case or in a script with no capitals, or one that begins in
  lower case, such as "al-Hassan". Nor do they include initials alone, or a name that's spelled like a
  title, such as Miss.
- They miss a name that's also an ordinary word in your files, if it only ever opens a sentence or is in
  capitals, as in "Mark left." or "BAKER:". They miss one that's only inside an identifier, even one
  that you keep, and one that's taken for a listed person's middle name, as Rosa is in
  "Tom Rosa Alvarez".
- A possible name is parted by a line break, two spaces or a particle such as "de", and takes in a
  capitalized word beside it, as in "Officer Linda Chavez". H would add just that wording, so type the
  name.
- Some initials are missed: "T.J.A." for a listed Tom Alvarez, "M.O'B." for Mary O'Brien, and a real Q.
  or A. that begins a line in a transcript.
- A name that's hyphenated or spelled out across a page's heading can stay.

### Identifiers that it misses

- It misses the last four digits of a number alone, as in "XXX-XX-6789". It misses an account that has
  spaces but isn't in three or more groups of four, one space apart, and the letters of an IBAN in lower
  case.
- It misses a date that's all in words or has a range of days, and those written as "1984 March 3",
  "4 March 84" or "12 / 24 / 1984".
- It misses a street in lower case, one with no house number, and one with no word such as Street at its
  end, as with Broadway. It misses one with an unusual small word or abbreviation, such as "12 Capt. Cook
  Road". It also misses "4 The Court" with no apartment after it, "Box 12" and "P.O. Box No. 12".
- Only the start is offered of "12 Elm Street and Oak Avenue" or "12 Mount St. Helens Road". The
  "12 Route" of "12 Route 9 Access Road" stays if it begins a line. A town and a postal code always
  stay.
- An email address that wraps at a period may be hidden only in part, as with "john." above
  "smith@example.com", or "jsmith@law.state." above "ny.us". One that breaks twice after its @ is missed.
- A number that begins with + or 0 isn't followed to the next line once it has ten digits.
- Digits that only look like a line number stay. That goes for the 1 of a line that begins
  "1 555-010-0199", and for the 20 of "+44" above "20 7946 0958", if the first line happens to begin
  "19 people".

### Cases that can mislead you

- A misspelled surname that holds someone else's name is offered only as them. "Johnsen" is offered only
  as a listed John Baker, even if Anna Johnson is listed, and adding her doesn't reopen it.
- Words side by side can be taken for one name, and then no key offers anyone else. That happens in
  "I told Tom Alvarez was lying", in "I got an A. Alvarez left", and in a witness list with two columns.
  With a Victor Alvarez listed, it happens in "SMITH V. ALVAREZ".
- "A.M.", "P.M." and "U.S." are offered where they fit a listed person, and so is the title "Hon." if
  someone is called Hon. Keep those that aren't the person, and take care with the key A, which can't
  tell them apart.
- A line number can make a false case, such as the address "5  In the Trial Court", or the digits of
  another hidden number. Keep it, or that line loses its number. Where two readings overlap, as in
  "Room 101 1984-03-03", you're asked about both. Keep the false one, and hide the other.
- Keeping a false case also keeps a real identifier inside it, and you aren't asked about that. "07  1234
  5678 9012" is offered only as a phone number, and "SSN-123-45-6789" only as an account.
- "12 Elm Street, Suite" above "7  Two" takes the line number for the suite's. If you hide it, the line
  loses its number and "Two" stays. If you keep it, the address stays.
- A real line number that's out of sequence is hidden if an identifier is whole with it. Digits just
  before a phone number, or a case's number just after an address, may be taken in too. Each changes the
  label.
- If you hide a name inside an email address that you kept, and then go back and hide the address, the
  copy has both labels. That tells a reader whose address it was.

## What's proved

These hold for any list, files and keys, but not for a step that ends in an internal error (a panic).
They're about what's done with a case once it's found. That every private detail is found isn't proved.

### The copies

- A copy is its original, except that the label you chose replaces each hidden phrase, on every line
  that held a part of it. Apart from the labels, the line breaks and the margins, it would be the same
  whatever those phrases had said.
- A hidden phrase on one line is left out whole. Of one on several lines, no ASCII letter, digit or
  punctuation stays, except a margin's ">" marks and digits that are taken for a line number. Other
  alphabets are only tested there.
- A copy has as many lines and pages as its original, and whatever you didn't hide stays on its line.
  That's proved for line feeds, carriage returns and form feeds. Rarer line breaks are only tested.
- No copy is saved while any case is undecided, even a possible name.

Telling which digits are a line number is only tested, and can go wrong both ways. Two digits of a
hidden number can stay at the start of a line, and a line can lose its number.

### Who is meant

- If a name's case is just one word of a listed name, such as "Alvarez", everyone who has that word as a
  first name, middle name or surname is offered, in either search.
- If a case offers several people, its decision changes only when you keep it or choose a person while
  it's the current case, or when you undo. An addition can also make it undecided.
- When the first search matches a longer phrase, the match has everyone whose name fits all of it. If
  only a surname fits, it has everyone who is called that.

Reading the list, telling where a name begins and ends, and turning a match into a case are only tested.
So is who a longer word or a misspelling could mean. A shared surname that's wrongly joined to a first
name or an initial before it is offered as that person alone. A name inside an identifier that you hide
goes with it, and isn't asked about.

### Labels

- No two listed people have the same label. A person's label depends only on their place in the list,
  which never changes during a run. The list is only added to, and only U takes an addition back.
- Identifiers that the program takes to be different have different labels, and those don't change as
  more are found or people are added. Telling whether two are the same is only tested, and can go wrong
  where a line breaks inside one. Two numbers can then share a label, or one can have two.
- A case is only hidden under one of the labels offered for it, and choosing a number picks the label
  with that number. Reading the key, and announcing the right name for each number, are only tested.

### Adding

- An addition decides nothing for you. A decision stands only if its case has the same place and offers
  the same people as before.
- Each letter or digit that you had hidden is still hidden, or waits for your decision in a case that
  would hide it. That stays so through any more additions.
- A case from the first search keeps its decision if it has the same place and offers the same people.
  For cases from the search of the copies, that's only tested.

### Ready to share

- The copies become ready only when W has just saved every one from your latest decisions, and the
  search of them has raised nothing. They stay ready only while the decisions and the list don't
  change. A later change to the folder by something else isn't noticed.
- That search is given all the text of each copy, apart from the labels and what's taken for a speaker's
  mark.
- It raises nothing only if each thing that it found lies in one case that you kept. So if you keep an
  identifier, you aren't asked about another identifier inside it.

What that search finds in the text is only tested, so ready doesn't mean that nothing private is left.

## What's only tested

All finding is only tested: names, possible names, identifiers, line numbers, pages' headings, speakers'
marks, lists with the surnames first, and the rest of a name or number of which you hid a piece. So are
the parts named above, refusing a file that has a label, that A and U do all that they should, the lines
that are printed for your list, and the screen. The tests check what's written to the terminal, but no
real screen reader has been tried.

Many tests make up their own texts. They break names and identifiers at each place, compare copies with
their originals line by line, add people between other steps, and write with a failing disk. One runs
the example above. A 10 MB transcript with 100 listed people takes 2 to 7 seconds to open, and as long
to write or to add a person. With 50,000 cases, each addition keeps about 11 MB for U.

Two things are checked on every run. Each copy is read back and compared with what was meant. And the
program may only write inside the folder for the copies, and refuses one that isn't empty, which is what
keeps your originals as they are.
