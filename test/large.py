#!/usr/bin/env python3
"""Reviews 10 MB transcripts with 100 listed people, and files of awkward shapes."""
import itertools
import random
import re

from session import review

rng = random.Random(1)
syllables = ["ka", "zu", "vo", "ri", "mek", "dal", "pho", "xi"]
invented = ["".join(parts).title() for parts in itertools.product(syllables, repeat=3)]
rng.shuffle(invented)
people = [f"{invented[n]} {invented[100 + n]}" for n in range(99)]
listed = "".join(f"person: {name}\n" for name in ["Maria Alvarez", *people])
listed += "find: email, phone, ssn, date, address, account\n"

filler = "the witness said that she had seen it on 12 or 13 occasions before trial".split()
lines = []
for number in range(150_000):
    name = " Maria Alvarez." if number % 3 == 0 else ""
    lines.append(f"{number % 25 + 1}  Q. " + " ".join(rng.choices(filler, k=12)) + name + "\n")
files = {
    "transcript.txt": "".join(lines),
    "one-word.txt": "x" * 500_000,
    "dashes.txt": "a-" * 100_000,
    "capitals.txt": "Q\n" * 200_000,
    "spaces.txt": " " * 500_000 + "Maria Alvarez" + " " * 500_000,
    "empty.txt": "",
}
steps = [
    ("", "50,001 cases"),
    ("h", "A does the same for 50000 more."),
    ("n" * 100 + "h", "Case: 103 of"),
    ("a", "All decided."),
    ("w", "Nothing more was found."),
]
review("out", listed, files, steps, lambda text: text.replace("Maria Alvarez", "[Person 1]"))

# A double-spaced deposition of 10 MB. Its 5 wordings of one number differ by the line number inside.
turns = ["Q.  {}?", "A.  {}.", "Q.  And {}?", "A.  {} as 123-45-", "6789, {}."]
said = " ".join(filler[:11])
page = "".join(f"{n + 1:2}   {turns[n % 5].format(said)}\n\n" for n in range(25))
files = {
    "deposition.txt": page * 6_500,
    "numbers.txt": "1 \n" * 200_000,
    "blank-lines.txt": "\n" * 500_000 + "1 x",
    "marks.txt": "Q. \nA. \n" * 100_000,
}
steps = [
    ("", "32,500 cases"),
    ("ha" * 5, "All decided."),
    ("w", "Nothing more was found."),
]
review(
    "depositions", listed, files, steps,
    lambda text: re.sub(r"123-45-(\s+\d+\s+)6789", r"[SSN 1]\1[SSN 1]", text),
)

# 10 MB in which a name is broken at every line, and one name that runs across 200,000 numbered lines.
files = {
    "quoted.txt": "Maria\r\n" + f"> Alvarez, {said}, Maria\r\n" * 130_000 + "> Alvarez",
    "one-name.txt": "Maria Alva-\n" + "1 \n" * 200_000 + "2 rez",
}
steps = [
    ("", "130,002 cases"),
    ("hah", "All decided."),
    ("w", "Nothing more was found."),
]
review(
    "broken", listed, files, steps,
    lambda text: re.sub("Maria Alva-|Maria|Alvarez|rez", "[Person 1]", text),
)

# 10 MB of pages with headings, each of which breaks a number, with speakers' marks and without.
body = "".join(f"{n:2}   {'QA'[n % 2]}.  {said}.\n" for n in range(2, 25))
page = f"{body}25   It is 123-45-\n\f{'Page 13':>70}\n\n 1   6789, {said}.\n"
files = {
    "pages.txt": page * 3_000,
    "no-marks.txt": page.replace("Q.", "So") * 3_000,
    "short-pages.txt": "1 x\nPage\n" * 100_000,
    "groups.txt": "AB12 " + "THEN " * 100_000,
    "brackets.txt": "[Person " * 100_000,
}
steps = [
    ("", "12,000 cases"),
    ("haha", "All decided."),
    ("w", "Nothing more was found."),
]
review("pages", listed, files, steps, lambda text: re.sub("123-45-|6789", "[SSN 1]", text))

# 10 MB with possible names, in which people are added once 50,000 cases are decided.
text = "".join(lines).replace(" trial trial ", " trial, said Linda Chavez, ").replace("or or", "or Lin,")
files = {
    "transcript.txt": text,
    "shouted.txt": "SHE SAID " * 100_000,
    "initials.txt": "Lin, " + "Q. " * 100_000,
    "hyphens.txt": "a-" * 100_000,
}
steps = [
    ("", "Found: Linda Chavez, possible name"),
    ("nnha", "Hidden as Person 1: 49999 more."),
    ("h", "Added Linda Chavez as Person 101."),
    ("o" + "0" * 11 + "2", "Added Lin to Linda Chavez, Person 101."),
    ("tZed Quist\r", "Added Zed Quist as Person 102."),
    ("u", "The addition is taken back."),
    ("haha", "All decided."),
    ("w", "Nothing more was found."),
]
review(
    "added", listed + "find: names\n", files, steps,
    lambda text: re.sub("Linda Chavez|Lin", "[Person 101]", text.replace("Maria Alvarez", "[Person 1]")),
)
