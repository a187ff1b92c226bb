#!/usr/bin/env python3
"""Runs README.md's example, and checks that the files, the rows and the copy are as it shows them."""
import textwrap
from pathlib import Path

from session import review

project = Path(__file__).resolve().parent.parent
listed = (project / "demo/list.txt").read_text()
notes = (project / "demo/notes.txt").read_text()
rows = """\
Status: 5 cases in 1 file. Question mark lists the keys.
Case: 1 of 5, line 1 of demo/notes.txt.
Sentence: Call with [Mari].
Found: Mari, name of Maria Elena Alvarez.
Decision: needed. H hides it as Person 1, K keeps it.
"""
wanted = """\
Call with [Person 1]. She confirms that [Person 2]'s number is [Phone 1].
[Person 3]
[Person 3] has the file. The police report spells her name [Person 1].
Initialed [Person 1]
"""
for shown in [listed, notes, rows, wanted]:
    assert textwrap.indent(shown, "    ") in (project / "README.md").read_text(), shown

steps = [
    ("", rows),
    ("hhhhh", "All decided."),
    ("w", "Found: Alvares"),
    ("1", "All decided."),
    ("w", "Nothing more was found."),
]
Path("demo").mkdir()
review("copies", listed, {"demo/notes.txt": notes}, steps, lambda _: wanted)
