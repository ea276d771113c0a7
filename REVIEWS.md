# Reviews

## 2027-01-09, at d58314a
**No bug found.** Below, a semicolon stands for a line break.

### What I tried
All of it went through a separate project that imports the package, and the README's example prints what it says.
- 100,000 random diagrams with every kind of block, against a model of my own for numbers, pairs, warnings and `message_at`. For lifetimes it mixes parallel parts in every order, and runs loops any number of times. Then 160,000 more, with many `par`s. The only differences were the extra pairs and warnings of a tangled `par` (3 below).
- About 90 texts by hand: odd `autonumber` values, keywords as names, clashing aliases, other tools' arrows, mixed line endings, and an empty text. Also both sides of each limit: 200 characters, 100 blocks deep, and 10,000,000 places.
- About 4,100 random shapes, repeated 600 and then 2,400 times, to compare time and memory. The worst took 3.3 s and 413 MB, and those near the worst list millions of places.
- A million lines (about 1 s and 460 MB), a note about 500,000 participants, and a value with five million leading zeros.

### For the owner to decide
README.md or NOTES.md gives each of these as a rule or a gap, but each could hurt a user.
1. **An `autonumber` can't go back.** `A ->> B; A ->> B; autonumber 2; A ->> B` is refused at 3:1, where the ticket would give its last message 2. So one message too many in a section makes the whole text fail to parse. This is the open question in NOTES.md.
2. **A `destroy` in an earlier alternative isn't flagged.** `alt; destroy B; else; A ->> B; end` has no warning. That's true to how it would run, but SPEC.md says "any earlier branch", which could be read to include this one.
3. **A tangled `par` can give false pairs and warnings.** In `A -> B; A -> B; par; opt; B --> A; A -> B; end; and; A -> B; end; B --> A; B --> A; B --> A`, the last three replies answer every call on both ways. Yet line 1 "may never be answered", line 13 may have "no open call", and lines 12 and 13 each list a call that they never answer. The `opt` is rightly flagged, but nothing marks the rest as doubtful.
4. **Later rounds of a loop are only warned of at the loop.** In `A -> B; A -> B; loop; B --> A; end`, the reply lists only line 2 and isn't flagged, though a second round answers line 1 and a third has no call. In `loop; stop; end; A -> B; end`, the `stop` isn't flagged, though a second round leaves by it with a call open.
5. **A new participant can answer a call to the destroyed one.** `A -> B; destroy B; create B; B --> A` pairs the reply with line 1, and has no warning.
6. **A name that's spelled another way is another participant, with no warning.** So `destroy db; A ->> DB` isn't flagged. Nor is a message to `Café` after `destroy Café`, if one has é as a single character and the other as e and an accent, though they look the same.
7. **Only LF and CR end a line.** With U+2028, U+0085 or a form feed between `A ->> B: hi` and `destroy B`, the `destroy` becomes part of the message's text, with no warning. And a byte order mark is only ignored at the top, so two joined files can be refused at the second one's first line, with "expected a participant's name".
8. **A small hostile text can be very dear.** Built from the README's descriptions, one of 83 KB took 70 s, and one of 115 KB took 1.5 GB. That's within the figures that it gives, and no ordinary diagram came near. It matters if the package parses strangers' texts.
