Dear Mr. O'Brien,

I write for Maria Elena Alvarez, born March 3, 1984, of 12 Elm Street,
Apt. 4B. On the night in question she telephoned her brother, Tom
Alvarez, at (555) 010-0199. The officer's notes say only that Alvarez
refused to answer. The Alvarezes dispute this.

Please reply to m.alvarez@example.com.
