# Notes

## Rules that must always hold
1. A reply pairs with the most recent unanswered call going the other way on its own branch, and never with a call in another alternative or parallel part of a block that it's in.
2. Alternatives that leave different calls open are reported.
3. A message to a participant that may have been destroyed is always flagged.
4. A sketch with nothing wrong in it gets no warnings.
5. Nothing that I wrote is dropped: each step is in the tree, in order, or the text is refused with the place of the mistake. No text crashes the parser.
6. No two messages have the same number, and numbers rise down the page.
7. Each participant is listed once, in order of first mention, by whichever of its names I use.
8. An unquoted `else` or `and` that starts a line is never taken for a participant.
9. The memory that parsing takes never grows with the square of the text, beyond what the limits on names and on places allow.
10. A way that leaves early, by a `break` or a `stop`, has no effect on the steps that it skips. Nothing that it leaves open or destroyed is forgotten where it goes on or ends.
11. In a text that's accepted, an `autonumber` changes only numbers. The participants, pairs and warnings are what they'd be with a comment in its place.
12. In a diagram with no warnings, no reply answers a call if either of its participants was destroyed in between.

## Other rules
These are the ones that neither SPEC.md nor README.md gives.

### Reading
- Keywords may be in any case, and aren't reserved: a word that an arrow follows is a name, apart from rule 8.
- A keyword or an `autonumber`'s value ends where a name would. So `and/or ->> B` begins a part, whose label is `/or ->> B`. `5x` and `2.1` are bad values, which are refused where they start, and `1,000` is the value 1 with something after it, which is refused at the comma.
- Names whose composed forms differ are different participants, even if they look alike. Spaces just inside a name's quotes are dropped, and a blank name is refused.
- A declaration holds for the whole text, even above it. Repeating one is harmless, but giving a name or an alias two meanings is refused, and so is declaring a participant again with a different alias, or without the one it had.
- Only one byte order mark is ignored at the start of a line, or two at the very top. Any other is an ordinary character. A `#` after the start of a line is ordinary text.

### Which error is given
A refused text gets one error, of the first of these kinds that it has:
- A line can't be read. That includes an `else` or `and` before an arrow, an `autonumber` with a missing or bad value, an unclear line break, and a name that's too long. The long name is refused where it starts, at its opening quote if it has one.
- Two names clash.
- There's a mistake in nesting. That includes a `break` or a `stop` that would leave a `par`, which is refused at its word. If it's also nested too deep, that's the mistake that's given.
- An `autonumber` goes back, so that the message or block that takes its value would have no higher a number than the one before it on that branch. A block counts even if it has no message in it. The first that goes back is refused, at its word.
- Too many places are listed.

### Calls and lifetimes
- A call to oneself needs a reply like any other. `A ->> A` doesn't.
- A participant's first `create` is the topmost, even if it's in a `break` or a `stop`. So it can decide whether that participant exists from the start, even for the ways that skip it, which is the one exception to rule 10. The way from a `destroy` to it may go through a later `create`, by a loop or a `par`.
- A `destroy` ends the activations that its branch can see, but leaves calls open. A `create` is flagged for the calls that a reply in its place could see, whether or not a `destroy` came first. So in a `par`, those are its own part's, and the earlier calls that the parts above it haven't answered.
- A note may be about a participant that doesn't exist.
