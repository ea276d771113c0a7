# Reviews
Each review describes the commit that it names. The owner has since settled gap 1 as built, and had 5, 7 and 10 changed, with the accents in 6. The rest stay.

## 2027-01-09, at d58314a
**No bug found.** Below, a semicolon stands for a line break.

### What I tried
All of it went through a separate project that imports the package, and the README's example prints what it says.
- 100,000 random diagrams with every kind of block, against a model of my own for numbers, pairs, warnings and `message_at`. For lifetimes it mixes parallel parts in every order, and runs loops any number of times. Then 160,000 more, with many `par`s. The only differences were the extra pairs and warnings of a tangled `par` (3 below).
- About 90 texts by hand: odd `autonumber` values, keywords as names, clashing aliases, other tools' arrows, mixed line endings, and an empty text. Also both sides of each limit: 200 characters, 100 blocks deep, and 10,000,000 places.
- About 4,100 random shapes, repeated 600 and then 2,400 times, to compare time and memory. The worst took 3.3 s and 413 MB, and those near the worst list millions of places.
- A million lines (about 1 s and 460 MB), a note about 500,000 participants, and a value with five million leading zeros.

### For the owner to decide
README.md or NOTES.md gives each of these as a rule or a gap, but each could hurt a user.
1. **An `autonumber` can't go back.** `A ->> B; A ->> B; autonumber 2; A ->> B` is refused at 3:1, where the ticket would give its last message 2. So one message too many in a section makes the whole text fail to parse. This is the open question in NOTES.md.
2. **A `destroy` in an earlier alternative isn't flagged.** `alt; destroy B; else; A ->> B; end` has no warning. That's true to how it would run, but SPEC.md says "any earlier branch", which could be read to include this one.
3. **A tangled `par` can give false pairs and warnings.** In `A -> B; A -> B; par; opt; B --> A; A -> B; end; and; A -> B; end; B --> A; B --> A; B --> A`, the last three replies answer every call on both ways. Yet line 1 "may never be answered", line 13 may have "no open call", and lines 12 and 13 each list a call that they never answer. The `opt` is rightly flagged, but nothing marks the rest as doubtful.
4. **Later rounds of a loop are only warned of at the loop.** In `A -> B; A -> B; loop; B --> A; end`, the reply lists only line 2 and isn't flagged, though a second round answers line 1 and a third has no call. In `loop; stop; end; A -> B; end`, the `stop` isn't flagged, though a second round leaves by it with a call open.
5. **A new participant can answer a call to the destroyed one.** `A -> B; destroy B; create B; B --> A` pairs the reply with line 1, and has no warning.
6. **A name that's spelled another way is another participant, with no warning.** So `destroy db; A ->> DB` isn't flagged. Nor is a message to `Café` after `destroy Café`, if one has é as a single character and the other as e and an accent, though they look the same.
7. **Only LF and CR end a line.** With U+2028, U+0085 or a form feed between `A ->> B: hi` and `destroy B`, the `destroy` becomes part of the message's text, with no warning. And a byte order mark is only ignored at the top, so two joined files can be refused at the second one's first line, with "expected a participant's name".
8. **A small hostile text can be very dear.** Built from the README's descriptions, one of 83 KB took 70 s, and one of 115 KB took 1.5 GB. That's within the figures that it gives, and no ordinary diagram came near. It matters if the package parses strangers' texts.

## 2027-01-09, a second review, at 0fb41ff
**No bug found.** This one looked where the first didn't, again through a separate project.

### What I tried
- **Reading.** 300,000 texts with stray, missing and repeated words and lines, odd spaces and mixed line endings, some cut short, against a reader of my own. The trees, participants, numbers and columns all agreed, and so did the one error of each of the 140,000 that were refused.
- **"Exactly the same answer, about as fast."** The package from before `autonumber` (b75b06b) accepts 142,716 of those texts, and each gets the same answer now. A million lines take the same time and memory in both.
- **Large diagrams.** 10,000 sound ones of up to 1,782 lines, built from known pairs, got just those pairs and no warning. In 4,800 faulty ones, averaging 500 lines, nothing was listed twice or out of order. Their pairs and warnings didn't change with the arrows turned round, with aliases, inside an `opt` or a `stop`, or when written twice as two alternatives. Nor did they inside a `par`, for those with no `break` or `stop`.
- **Other builds.** Development and JavaScript builds gave the same answers as the native one, 100 blocks deep and on texts of 200,000 lines. The deep texts also parse in Wasm, in a task with limits, and in 16 tasks or on several cores at once. `stet release` passes. I didn't try a browser.
- **Time and memory.** 4,460 texts with two to four different runs of lines, and many participants. Those that weren't quick at 2,000 repeats were run again at 8,000. The slowest took 4.3 s and the largest 397 MB, and both were refused for their places.
- **The demo,** on an empty file, a missing one, a folder, a link, a pipe, Latin-1, UTF-16, a diagram twice over, and its own output.

### For the owner to decide
These are in addition to the eight above. Each follows from a rule in README.md or NOTES.md, or from the tree's types, but could hurt a user.

9. **The order in which a `par`'s parts are written decides its pairs, with no warning.** In `par; A -> B: read; and; A -> B: write; end; B --> A; B --> A`, the first reply lists only `write`. Swap the parts and it lists only `read`, though they run "in any order". Likewise in `A -> B: read; A -> B: write; par; B --> A: data; and; B --> A: written; end`, `data` answers `write`, and `written` answers `read`. So a diagram with no warnings can show a guess as certain.
10. **A `destroy` on a way that ends can hide a use before a `create`.** `A ->> B; create B` flags line 1, since B isn't created yet. `A ->> B; stop; destroy B; end; create B` doesn't, and says instead that "B may already exist" at line 5, which the `stop` skips. That's the rule on who exists from the start, which the ticket for `stop` kept, but rule 10 in NOTES.md doesn't mention the exception.
11. **A mistyped message can vanish with no warning.** `#general ->> Bot: hi` is a comment, unless the name is in quotes. In `par; A ->> B; and/or ->> B: hi; end`, line 3 starts a new part, whose label is `/or ->> B: hi`.
12. **A tool that writes the text back out loses its comments.** The ticket mentions such a tool, but the result has no comments, and doesn't say which way an arrow pointed, or whether a name or its alias was written. So nothing is left of line 1 in `# why; A ->> B`.
