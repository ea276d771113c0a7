# Notes

## Open questions about the spec
None.

## Rules that must always hold
1. A reply pairs with the most recent unanswered call going the other way on its own branch, and never with a call in another alternative or parallel part of a block that it's in.
2. Alternatives that leave different calls open are reported.
3. A message to a participant that may have been destroyed is always flagged.
4. A sketch with nothing wrong in it gets no warnings.
5. Nothing that I wrote is dropped: each step is in the tree, in order, or the text is refused with the place of the mistake. No text crashes the parser.
6. No two messages have the same number, and numbers rise down the page.
7. Each participant is listed once, in order of first mention, by whichever of its names I use.
8. An unquoted `else` or `and` that starts a line is never taken for a participant.
9. The memory that parsing takes never grows with the square of the text, beyond what the limits on names and on places allow.
10. A way that leaves early, by a `break` or a `stop`, has no effect on the steps that it skips. Nothing that it leaves open or destroyed is forgotten where it goes on or ends.
11. In a text that's accepted, an `autonumber` changes only numbers. The participants, pairs and warnings are what they'd be with a comment in its place.
12. In a diagram with no warnings, no reply answers a call if either of its participants was destroyed in between.

## Other rules
- Keywords may be in any case, and aren't reserved: a word that an arrow follows is a name, apart from an `else` or an `and` that starts a line. Names whose composed forms differ are different participants, even if they look alike. Spaces just inside a name's quotes are dropped, and a blank name is refused.
- A declaration holds for the whole text, even above it. Repeating one is harmless, but giving a name or an alias two meanings is refused, and so is declaring a participant again with a different alias, or without the one it had.
- Only one byte order mark is ignored at the start of a line, or two at the very top. Any other is an ordinary character. A `#` after the start of a line is ordinary text.
- A refused text gets one error. A line that can't be read comes first, then a clash of names, then a mistake in nesting, then an `autonumber` that goes back, then too many places. An `else` or `and` before an arrow, a name that's too long, an `autonumber` with a missing or bad value, and a line with an unclear line break inside it are lines that can't be read. The long name is refused where it starts, at its opening quote if it has one.
- A `break` or a `stop` that would leave a `par` is a mistake in nesting, and is refused at its word. If it's also nested too deep, that's the mistake that's given.
- The limits on names and on places are enough. There's no limit on warnings, or on the work of pairing.
- Numbers follow the nesting of blocks, and not of calls, which can differ from one way to the next.
- An `autonumber` *goes back* if the message or block that takes its value would have no higher a number than the one before it on that branch. The first that does is refused, at its word. A block's number counts too, even if the block has no message in it. An `autonumber` whose value nothing takes never goes back.
- An `autonumber`'s value is a word, and ends where a name would. So `5x` and `2.1` are bad values, which are refused where they start, and `1,000` is the value 1 with something after it, which is refused at the comma.
- A reply lists one call for each way that leads to it: the most recent that's open on that way.
- A call to oneself needs a reply like any other. `A ->> A` doesn't.
- A `create` in a `break` or a `stop` can be a participant's first. So it can decide whether that participant exists from the start, even for the ways that skip it. That's the one exception to rule 10.
- The way from a `destroy` to the first `create` may go through a later `create`, by a loop or a `par`.
- A destroyed participant may be created again. A message to it isn't flagged if it has been created again on every way there.
- A `destroy` doesn't flag a message in another alternative of the same `alt`, unless an earlier round of a loop leads there. It does flag those after the block, and in any other part of a `par`.
- A `destroy` in a `break` flags what follows the loop. It doesn't flag the rest of the loop, or later rounds, unless an outer loop leads back there. A `create` that a way skips doesn't count on that way.
- `destroy` ends the activations that its branch can see, but leaves calls open. A note may be about a participant that doesn't exist.
- A `create` is flagged for the calls that a reply in its place could see. So in a `par`, those are its own part's, and the earlier calls that the parts above it haven't answered. It's flagged whether or not a `destroy` came first.
- The parts of a `par` answer earlier calls in written order, so a second reply to the same call is unmatched. The calls that they leave open count as made in written order.
- A loop is paired as if it ran once or not at all, and that round may end early. So a reply in it doesn't list the calls of earlier rounds. If a second round could pair differently, the loop is reported as uneven.
- An `alt` or an `opt` is uneven only if the ways that get to its own `end` differ. A loop also compares the ways that leave it by a `break`. A `break` or a `stop` is never uneven itself.
- What's open when the conversation ends early is warned of as it would be at the bottom of the text, and only once. The block that ends it gets one warning too, if anything is open on a way that leaves by its own `end`.
- A `par` is *tangled* for a caller and callee if two of its parts use them, and one part leaves different calls of its own open on different ways. What follows that `par` may then get extra pairs and warnings for those two, as may the blocks around it, an earlier call may be flagged as unanswered, a later `create` of either may be flagged as having a call open, and a `break` or a `stop` that ends the conversation after it may be flagged as leaving something open. None are missed. The same goes for parts that activate, deactivate or destroy the same participant.
