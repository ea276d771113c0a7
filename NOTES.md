# Notes

## Open questions about the spec
- **Is an earlier alternative of the same `alt` an "earlier branch"?** Taken as no. Only one alternative runs, so a `destroy` in the first doesn't flag a message in the second. It flags messages after the block. An earlier round of a loop, and any other part of a `par`, do count.
- **Can a destroyed participant be created again?** Taken as yes, since a loop often creates and destroys a worker. A message to it isn't flagged if it has been created again on every way there.
- **What does a reply pair with after alternatives that left different calls open?** Taken as the most recent open call of each way there, so a reply has a list of calls.
- **What do hierarchical numbers follow?** Taken as the nesting of blocks, and not of calls, which can differ from one way to the next.
- **May a tangled `par` (defined below) give pairs and warnings that can't happen?** Taken as yes, since a block inside it is always rightly reported as uneven, and evening that out removes them. In `A -> B; par; opt; B --> A; A -> B; end; and; A -> B; B --> A; end; B --> A`, with a line for each `;`, the first call is flagged as unanswered and the last reply as unmatched, though neither can be. An exact answer would have to track how many earlier calls each way through each part answers, which means a new pairing and new proofs.
- **Should a reply in a loop list the calls of earlier rounds?** Taken as no. In `A -> B; loop; B --> A; A -> B; end; B --> A`, the reply in the loop lists only the first call, and the loop is reported as uneven. The alternative is to list both, and perhaps not to warn.

## Rules that must always hold
1. A reply pairs with the most recent unanswered call going the other way on its own branch, and never with a call in another alternative or parallel part of a block that it's in.
2. Alternatives that leave different calls open are reported.
3. A message to a participant that may have been destroyed is always flagged.
4. A sketch with nothing wrong in it gets no warnings.
5. Nothing that I wrote is dropped: each step is in the tree, in order, or the text is refused with the place of the mistake. No text crashes the parser.
6. No two messages have the same number, and numbers rise down the page.
7. Each participant is listed once, in order of first mention, by whichever of its names I use.
8. An unquoted `else` or `and` that starts a line is never taken for a participant.
9. The memory that parsing takes never grows with the square of the text, beyond what the limits on names and on places allow.

## Other rules
- Keywords may be in any case, and aren't reserved: a word that an arrow follows is a name, apart from an `else` or an `and` that starts a line. Names are compared exactly, so `db` and `DB` are two participants. Spaces just inside a name's quotes are dropped, and a blank name is refused.
- A declaration holds for the whole text, even above it. Repeating one is harmless, but giving a name or an alias two meanings is refused, and so is declaring a participant again with a different alias, or without the one it had.
- A line may end in LF, CR LF or CR, and a byte order mark is ignored. A `#` after the start of a line is ordinary text.
- A refused text gets one error. A line that can't be read comes first, then a clash of names, then a mistake in nesting, then too many places. An `else` or `and` before an arrow, and a name that's too long, are lines that can't be read. The long name is refused where it starts, at its opening quote if it has one.
- A call to oneself needs a reply like any other. `A ->> A` doesn't.
- A participant exists from the start, unless it has a `create` above any `destroy` of it.
- `destroy` ends the activations that its branch can see, but leaves calls open. A note may be about a participant that doesn't exist.
- The parts of a `par` answer earlier calls in written order, so a second reply to the same call is unmatched. The calls that they leave open count as made in written order.
- A loop is paired as if it ran once or not at all. If a second round could pair differently, the loop is reported as uneven.
- A `par` is *tangled* for a caller and callee if two of its parts use them, and one part leaves different calls of its own open on different ways. What follows that `par` may then get extra pairs and warnings for those two, as may the blocks around it, and an earlier call may be flagged as unanswered. None are missed. The same goes for parts that activate, deactivate or destroy the same participant.
