#!/usr/bin/env python3
"""Reviews a 10 MB transcript with 100 listed people, and files of awkward shapes."""
import itertools
import random
import time
from pathlib import Path

from session import Session

rng = random.Random(1)
syllables = ["ka", "zu", "vo", "ri", "mek", "dal", "pho", "xi"]
invented = ["".join(parts).title() for parts in itertools.product(syllables, repeat=3)]
rng.shuffle(invented)
people = [f"{invented[n]} {invented[100 + n]}" for n in range(99)]
listed = "".join(f"person: {name}\n" for name in ["Maria Alvarez", *people])
Path("list.txt").write_text(listed + "find: email, phone, ssn, date, address, account\n")

filler = "the witness said that she had seen it on 12 or 13 occasions before trial".split()
lines = []
for number in range(150_000):
    name = " Maria Alvarez." if number % 3 == 0 else ""
    lines.append(f"{number % 25 + 1}  Q. " + " ".join(rng.choices(filler, k=12)) + name + "\n")
files = {
    "transcript.txt": "".join(lines),
    "one-word.txt": "x" * 500_000,
    "dashes.txt": "a-" * 100_000,
    "capitals.txt": "Q\n" * 200_000,
    "spaces.txt": " " * 500_000 + "Maria Alvarez" + " " * 500_000,
    "empty.txt": "",
}
for name, text in files.items():
    Path(name).write_text(text)

session = Session("--list", "list.txt", "--out", "out", *files)
for keys, expected in [
    ("", "50,001 cases"),
    ("h", "A does the same for 50000 more."),
    ("n" * 100 + "h", "Case: 103 of"),
    ("a", "All decided."),
    ("w", "Nothing more was found."),
]:
    start = time.monotonic()
    session.press(keys, expected)
    print(f"{time.monotonic() - start:.2f} s until: {expected}")
assert session.quit("q") == 0

for number, text in enumerate(files.values(), 1):
    written = Path(f"out/document-{number}.txt").read_text()
    assert written == text.replace("Maria Alvarez", "[Person 1]"), number
