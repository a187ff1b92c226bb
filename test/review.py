#!/usr/bin/env python3
"""Reviews a letter in the built program."""
from session import review

steps = [("", "Sentence: Ask [Maria]."), ("h", "All decided."), ("w", "Copies written")]
review("out", "person: Maria Alvarez\n", {"letter.txt": "Ask Maria.\n"}, steps, lambda _: "Ask [Person 1].\n")
