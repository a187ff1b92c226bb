#!/usr/bin/env python3
"""Reviews a letter in the built program."""
from pathlib import Path

from session import Session

Path("list.txt").write_text("person: Maria Alvarez\n")
Path("letter.txt").write_text("Ask Maria.\n")
session = Session("--list", "list.txt", "--out", "out", "letter.txt")
session.press("", "Sentence: Ask [Maria].")
session.press("h", "All decided.")
session.press("w", "Copies written")
assert session.quit("q") == 0
assert Path("out/document-1.txt").read_text() == "Ask [Person 1].\n"
