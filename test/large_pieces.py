#!/usr/bin/env python3
"""Reviews 10 MB of plain text with wrapped numbers, and with names and numbers in pieces."""
from session import review

listed = "person: Maria Alvarez\nperson: Ana Ruiz Alvarez\nfind: email, phone, ssn, date, address, account\n"
said = "the witness said that she had seen it on 12 or"
block = (
    f"12 people rang +44\n20 7946 0958 from 100 Ponce de Leon Avenue, and {said}; ask Maria\n"
    f"Alvarez, who spelled M-A-R-I-A; it is 12345678901234, or 12345 6789012-34, and {said}.\n"
)
wanted = (
    f"12 people rang [Phone 1]\n[Phone 1] from [Address 1], and {said}; ask [Person 1]\n"
    f"[Person 1], who spelled [Person 1]; it is [Account 1], or [Account 1][Account 2], and {said}.\n"
)
files = {
    "prose.txt": block * 40_000,
    "ranges.txt": "x 12-\n34 " * 50_000,
    "witnesses.txt": "Alvarez, Maria\n" * 2,
}
steps = [
    ("", "200,004 cases"),
    ("ha" * 5 + "1h1h", "All decided."),
    ("w", "found 80,000 more cases"),
    ("haha", "All decided."),
    ("w", "Nothing more was found."),
]
review(
    "pieces", listed, files, steps,
    lambda text: text.replace(block, wanted).replace("Alvarez, Maria", "[Person 1], [Person 1]"),
)
