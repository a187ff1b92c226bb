#!/usr/bin/env python3
"""Reviews a letter in the built program."""
from pathlib import Path

from session import Session

Path("list.txt").write_text("person: Maria Alvarez\n")
Path("letter.txt").write_text("Ask Maria.\n")
session = Session("--list", "list.txt", "letter.txt")
session.press("", "Sentence: Ask [Maria].")
session.press("h", "All decided.")
assert session.quit("qy") == 0
