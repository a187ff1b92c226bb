# Notes

## Open questions
- Does a first name or an initial settle a shared surname? For now it does: with Maria and Tom
  Alvarez listed, "M. Alvarez" is offered as Maria's, while "Alvarez" and "Mr Alvarez" ask who is
  meant. A title never settles it.
- Should a copy keep its original's file name? For now it doesn't, since a name such as
  alvarez-statement.txt would give the person away.

## Rules that must always hold
1. No character of a phrase that I hid survives at that place in the copy, and nothing else in the
   file changes.
2. A surname that two listed people share is never hidden or kept until I decide that very case.
3. Each person has one label in all the files, and no two people have the same one.
4. No copy is written while a case is undecided, and I'm never told that the copies are ready unless
   they hold my latest decisions and have been searched.
5. My originals are never changed.
6. Everything is said in words, and never by color or position alone.
