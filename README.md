# Redact by Ear

Removes private details from text files, one case at a time, on a screen laid out for a screen
reader. You list people and kinds of identifiers. It asks about each place where one appears, writes
copies with labels such as [Person 1], and searches those copies for anything missed.

## Running it

    stet build
    tmp/main --list demo/list.txt --out tmp/copies demo/letter.txt demo/notes.txt

The files have to be plain UTF-8 text, and the folder for the copies has to be new or empty. The
list looks like this, with the first name first, and a person's other names after semicolons:

    person: Maria Elena Alvarez; Mari
    person: Tom Alvarez
    find: email, phone, ssn, date, address, account

Each case fills the same five rows, and longer answers follow in a row named Detail:

    Status: Hidden as Phone 1.
    Case: 7 of 13, line 5 of demo/letter.txt.
    Sentence: The officer's notes say only that [Alvarez] refused to answer.
    Found: Alvarez, surname, shared by 2 people.
    Decision: needed. Press 1 for Maria Elena Alvarez, 2 for Tom Alvarez, K to keep.

## Keys

- H hides the phrase, and K keeps it.
- 1 to 9 hide it as one of the people offered. 0 offers more, if there are over nine.
- C gives more context, and more again each time.
- S spells the phrase. A second S spells it as Alfa, Bravo.
- A repeats your last decision for the same wording, but never for a shared name.
- U undoes. N or Right goes to the next case, and P or Left to the previous one.
- L lists the people, and the ways that each is named.
- R reads the whole case again, uncut. Space turns the page of a long answer.
- W writes the copies and searches them. What it finds joins the queue. Decide those, and press W
  again.
- Question mark lists the keys, and Q quits. Decisions aren't saved from one run to the next.

The copies are named document-1.txt, document-2.txt and so on. The exit code is 0 if they're ready
to share, 1 if you quit before that, and 2 if the program couldn't start.

## What it finds

The first search finds full names, their parts, initials, possessives and names broken across lines,
whatever their case or accents. The search of the copies also finds a name that's inside a longer
word or a kept identifier, misspelled by one letter, or spelled out, and the digits of a hidden
number in another grouping. Neither finds a name that isn't listed, or a description such as "her
brother".

## What's proved

- A copy is its original with exactly the hidden phrases left out, and with the labels that you chose
  in their places. It would be the same whatever those phrases had said.
- No copy is saved while any case is undecided.
- A case that could mean several people changes only when you keep it or choose a person while it's
  the current case, or when you undo. Finding who it could mean is only tested.
- A case is only hidden under one of the labels offered for it.

## What's only tested

Finding names and identifiers, the search of the copies, that each person keeps one label of their
own, when the copies are called ready, and the screen. The tests check what's written to the
terminal, but no real screen reader has been tried. A 10 MB transcript with 100 listed people takes
about 2 seconds to open and 3 to write.

On every run, each copy is read back and compared with what was meant, and the program may only
write inside the folder for the copies.
