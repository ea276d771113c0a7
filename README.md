# sequence
This Stet package reads a sequence diagram that's written as plain text, in lines like `Client -> Server: hello`. It's for tools that want to check a design, and not just draw it. It gives you a typed tree, the participants in order, a number for each message, and the call that each reply answers. It also warns of likely mistakes, such as a call that's never answered or a message to a participant that has been destroyed.

## An example
In a Stet project, such as one that `stet new DIR tool empty` makes, add the package with `stet add PATH_TO_THIS_FOLDER local/sequence`. Then save this as src/main.stet, and run it with `stet run src/main.stet`:

```stet
import local/sequence

fn main() {
  diagram = sequence.parse("""
    Client -> Server: hello
    alt welcome
      Server --> Client: hi
    else overloaded
      destroy Server
    end
    Client ->> Server: bye
    """)

  for message in diagram.messages() {
    Console.print("{message.number} {message.sender} to {message.receiver}: {message.text}")
    if message.kind is :reply([at]) and diagram.message_at(at) is some(call) {
      Console.print("  answers {call.number}")
    }
  }

  for warning in diagram.warnings { Console.print("{warning}") }
}
```

It prints the messages, and then the warnings with their lines and columns:

```text
1 Client to Server: hello
2.1.1 Server to Client: hi
  answers 1
3 Client to Server: bye
1:1: this call from Client to Server may never be answered
2:1: the ways through this block leave different calls from Client to Server open
7:1: Server may have been destroyed
```

A **way** is one route that the conversation could take through the diagram. It goes down the page, takes one alternative of each `alt`, runs or skips each optional block, and goes round each loop some number of times. This example has two ways, one through `welcome` and one through `overloaded`. The package warns of what goes wrong on any way, and all three of these warnings are due to the second.

demo/main.stet is a longer example, which walks the whole tree. To try it on a file, such as demo/checkout.seq or demo/retry.seq, run this in the package's folder:

    stet build demo/main.stet -o tmp/demo && tmp/demo demo/checkout.seq

## The result
`parse(text)` returns a `Diagram`. It fails with a `ParseError` if a line has no clear meaning, would make the numbers go back, or goes past a limit. The error has a `mistake` and a *place*, which is a line and a column, and it prints as a sentence.

| Part of a Diagram | What it is |
|-|-|
| `participants` | A Map by full name, in order of first mention. The tree always uses full names. |
| `steps` | The tree of messages, notes, events (such as `activate` or `destroy`), autonumbers, and blocks whose branches have steps of their own. src/tree.stet has the types. |
| `warnings` | In order of their lines. Each has a place and a `concern`, which src/warnings.stet lists. |
| `messages()`, `message_at(place)` | Every message in written order, and the one at a place. |

**Numbers.** Messages and blocks count from 1 within their branch, or on from an `autonumber`. The third in block 2 is 2.3. An `alt` or a `par` adds a level for the branch, so the third in its first branch is 2.1.3. Only blocks add levels, and calls don't.

**Replies.** A call is *open* until it's answered. A reply pairs with the most recent open call in the opposite direction on its own branch, and `:reply(calls)` has that call's place. In a diagram with no warnings, there's exactly one. Otherwise there may be none, or one for each way that leads to the reply. A deactivation is paired with its activation by the same rule.

**Warnings.** You get one for each of these:
- A reply has no open call, or a call is never answered.
- A deactivation has no activation, or an activation never ends.
- An `alt`, `opt` or `loop` is *uneven*, which means that its ways leave different calls or activations open. Only the ways that get to its own `end` count, and for a loop, also those that leave it by a `break`.
- A `stop`, or a `break` that's in no loop, ends the conversation at its own `end` with a call or an activation open. The block gets one warning, and what's open gets its own too, once.
- A message, an activation, a deactivation or a `destroy` involves a participant that has been destroyed, or isn't created yet.
- A `create` finds that its participant already exists, or has a call open.

**The result isn't all that you wrote.** It keeps no comments, and doesn't say whether an arrow pointed left or right, or whether a name or its alias was used. So a tool that writes the text back out loses those.

## Writing a diagram
Each line is one statement. Indentation and blank lines don't matter, and a line that starts with `#` is a comment.

| Line | Meaning |
|-|-|
| `A -> B: text` | A call, which waits for a reply. The colon and text are optional. |
| `B --> A: text` | A reply. |
| `A ->> B: text` | A signal, which needs no reply. |
| `<-`, `<--`, `<<-` | The same three arrows, pointing left. |
| `participant "Web Shop" as Shop`, `actor User` | An optional declaration. The name and the alias can both be used. |
| `note over A, B: text` | A note, which can also be `left of` or `right of`. |
| `activate A`, `deactivate A` | An activation. They can be nested. |
| `create A`, `destroy A` | The start and end of a participant's life. |
| `alt label` … `else label` … `end` | Alternatives, of which exactly one runs. With no `else`, it's an `opt`. |
| `opt label` … `end` | Steps that may be skipped. |
| `loop label` … `end` | Steps that run any number of times, or not at all. |
| `par label` … `and label` … `end` | Parts that all run, mixed in any order. |
| `break label` … `end` | Steps that may be skipped, or else run and leave the innermost loop. |
| `stop label` … `end` | Steps that may be skipped, or else run and end the conversation. |
| `autonumber 20` | The next message or block on this branch takes 20, and the others count on from there. |

A name is made of letters, digits, `_`, `.` and inner hyphens, or is anything in double quotes. Case matters, so `db` and `DB` are two participants. A name that starts with `#` needs its quotes, or a line that starts with it is a comment.

A line that starts with `else` or `and` and then an arrow, such as `else -> fallback`, is refused, since it could be a message or a new branch. Put the name in quotes, or start the label with a word.

### Loops
For calls and activations, a loop is followed for one round or none, and that round may end early. So a reply in it doesn't list the calls of earlier rounds. If more rounds could change the answer, the loop itself is reported as uneven.

### Parallel parts
**The written order of a `par`'s parts decides its pairs, with no warning.** The parts answer earlier calls in that order, so if two of them reply to one call, the second has no open call. The calls that they leave open also count as made in that order. So if one part sends `A -> B: read` and the next sends `A -> B: write`, the first reply below the `par` lists only `write`, though either could have come last.

A `par` is *tangled* for a caller and callee if two of its parts use them, and one part leaves different calls of its own open on different ways. For example, both parts might have `A -> B`, and one of them has it inside an `opt`. A `par` can be tangled in the same sense by parts that activate, deactivate or destroy the same participant.

No pair or warning is missed because of a tangled `par`, but you may get extra ones that are true of no way. The steps after it and the blocks around it may get them for that caller and callee, and an earlier call may be flagged as unanswered. A later `create` of either participant, or a later block that ends the conversation, may be flagged though nothing is open.

### Creating and destroying
A step that needs a participant to exist is flagged if some way leads to it from a `destroy` of that participant, with no `create` in between. For this, loops run any number of times, and parallel parts mix in any order. So a `destroy` in an `alt` flags what follows the block, and one in a `par` flags the other parts too. A `destroy` doesn't flag another alternative of the same `alt`, unless a loop leads there. One in a `break` flags what follows the loop, but not the rest of the loop or its later rounds, unless an outer loop leads back to them.

A participant with no `create` exists from the start. One with a `create` only does if some way leads to its first `create` from a `destroy` of it that's written above. Here too, loops repeat and parallel parts mix. So a `destroy` and then a `create` is a restart, but not if the `destroy` is in a `stop` that the `create` comes after.

A call doesn't survive a restart. So a `create` gets a warning if a call to or from its participant may be open there. That's one warning, however many calls there are, and their replies still list them.

```text
Client -> Worker: job
destroy Worker
create Worker
Worker --> Client: done
```
```text
3:1: a call to or from Worker may still be open when it's created
```

### Leaving early
A way that enters a `break` or a `stop`, and gets to its `end`, doesn't go on to the next line. After a `break`, it goes on below the `end` of the innermost loop, through any other blocks in between. After a `stop`, or a `break` that's in no loop, the conversation is over. If they're nested, a way leaves by the first such `end` that it gets to.

```text
Client -> Server: get
stop no token
  Server --> Client: 401
end
loop three tries
  Server -> Worker: fetch
  break ok
    Worker --> Server: page
  end
  Worker --> Server: busy
end
Server --> Client: done
```

That has no warnings, since each call is answered once on every way. Without its third line, it has two:

```text
1:1: this call from Client to Server may never be answered
2:1: this block may end the conversation with a call or an activation still open
```

Leaving a `par` would leave its other parts half done. So a `stop` inside one is refused, and so is a `break` unless its loop is inside the `par` too.

### Choosing the numbers
An `autonumber` has a value from 1 to 1,000,000, and counting may go on past that. Inside a block, it sets only the last part of the number, until the end of its branch.

```text
autonumber 20
Client -> Server: this is 20
opt
  autonumber 5
  Server ->> Log: this is 21.5
end
Server --> Client: this is 22
```

If several come with no message or block between them, the last one counts, and one with none after it on its branch changes nothing. Each is a step in the tree, with its place and its value, and takes no number itself.

Numbers can skip ahead, but they can't go back or repeat. If that text went on with `autonumber 22` and another message, it would be refused:

```text
8:1: numbers have to rise, and this branch has already reached 22
```

### Rare characters
Every name and alias, quoted or not, is taken in Unicode's composed form (NFC), and the result gives it in that form. So `Café` is one participant however its é was typed. Columns count what you wrote, and labels and texts stay as written.

A line ends in LF, CR LF or CR. Some editors also break a line at U+000B, U+000C, U+0085, U+2028 or U+2029, and others don't. So a line, even a comment, is refused if it has one of those anywhere between its first and last characters that aren't spaces. The error is at the first of them, gives its code, and comes ahead of any other mistake in that line. At either end of a line, they're just spaces.

A byte order mark at the start of any line is ignored, and isn't counted as a column, so files can be joined.

## Limits, time and memory
A text is refused if it goes past one of these:
- **A name or an alias has at most 200 characters,** counted in its composed form, without its quotes or the spaces just inside them. Labels and the texts of messages and notes have no limit.
- **Replies and deactivations list at most 10,000,000 extra places.** For each, count the places that it lists beyond its first. Going down the page, the one that takes the sum past the limit is refused, and nothing below it is paired.
- **Blocks can be nested 100 deep.**

There's no limit on the number of warnings, or on the work of pairing. A million ordinary lines take under a second, and an ordinary 100 KB takes a few milliseconds. A hostile text can take far more, so limit the size of any that you don't trust. **The most that we could make 100 KB take is about two and a half minutes, or 1.7 GB.** These are the worst texts that a search found, in a native build, and not proved bounds:

| Text | At 100 KB | At 10 KB |
|-|-|-|
| The most memory. Inside 100 nested `opt`s, each line is a call to or from a different participant, and its other end is an alias for 200 four-byte characters. Every block warns of every call, and has a `break` and a `stop` after it. | 1.7 GB, 9 s | 140 MB |
| The most time. Thousands of calls, optional runs of replies, and then a loop with some 1,900 `break`s that each come after one more reply and make a call, all inside 98 nested `par`s that have the same caller and callee. | 150 s, 1.1 GB | 0.6 s |

Memory grows in proportion to the text, times how deeply its blocks are nested, and with the places that are listed, up to their limit. Time can grow faster than the text. 12,000 optional calls and then 12,000 replies (276 KB) are refused in 2 s and 240 MB. 5,000 `stop`s that each leave 5,000 calls open (160 KB) take 0.02 s and 13 MB.

## What's proved, and what's tested
The proofs cover every diagram that `parse` returns, and most of their claims are at the top of that function. They start from the lines as they were read. So reading a line, and accepting every text that should be accepted, are only tested.

### What's proved
These hold for calls, and for activations too, within the three gaps that the next section gives:
- On every way through the diagram, a reply lists the most recent open call in the opposite direction, or is flagged if there's none.
- A call that's still open at the end of a way is flagged, even if that way ends early.
- An `alt`, `opt` or `loop` is reported if it's uneven.
- A `stop`, or a `break` that's in no loop, is flagged if it may end the conversation with something open.
- A `create` is flagged if a call to or from its participant may be open there. An open activation doesn't count.
- Nothing false is reported, since each of those pairs and warnings is true of some way. No reply is given a call that's below it, between other participants, or in another branch of a block that it's in.

These hold for the rest of the result:
- A message is flagged if its sender or receiver may have been destroyed, and not created again, on a way that leads there. That includes a `destroy` in a `break`, in any earlier round of a loop, or in another part of a `par`. src/destruction.stet has the exact rule.
- The tree has exactly the steps and blocks that were read, in order and nested as written, with each alias replaced by its full name. No `break` or `stop` in it would leave a `par`.
- Participants are listed by full name, once each, in order of first mention.
- Numbers follow the blocks and the `autonumber`s as described above. They rise down the page, so no two messages share one, and nor do a message and a block on the same branch. A text is only refused for its numbers if they would go back or repeat.
- `messages()` has every message in written order, and the warnings are in order of their lines.
- No message, note or event has a name of more than 200 characters, and the replies and deactivations list at most 10,000,000 extra places.

It's also proved that parsing ends on any text, and that no index or sum goes out of range. The exceptions are three assumptions about the pairing's own bookkeeping, such as that a count doesn't overflow. Those are checked at run time, and panic if they're wrong. How much time, memory and stack parsing takes isn't proved.

### The gaps in the proofs
The proofs about calls and activations use the ways that src/ways.stet defines, and have three gaps:
1. They follow a loop for one round or none. That a loop is reported if more rounds would change the answer is only tested.
2. They don't mix the parts of a `par`. The parts answer earlier calls in written order, and never each other's. Nor does a `create` in one part see the calls that another makes.
3. If a diagram has a tangled `par` anywhere, it's still proved that nothing is missed, but not that nothing false is reported. That gap covers the calls or activations that are tangled, a `create` of their caller or callee, and every warning about ending early. The other pairs and warnings keep their proof.

### What's only tested
**Reading the text.** What each line means, its place, and which texts are accepted or refused are all tested. Random trees are written out in every spelling, and have to be read back the same. Other tests try to lose a step or a branch, with odd text after an `else` or an `and`, with each of Unicode's line breaks, and with byte order marks.

**Refusals and limits.** Tests show that a `break` or a `stop` is only refused where it would leave a `par`, that a text within the limits is accepted, and that a refusal has the right place. The limit on nesting is only tested, and so is the limit on an alias or on a name that's only declared.

**Autonumbers.** On thousands of random diagrams, one that goes back has to be refused at its own line. One that's accepted has to give the same participants, pairs and warnings as a comment would.

**Details of the result.** Each participant's place and alias, whether it's an actor, and what `message_at` finds are only tested.

**Every way through small diagrams.** Slow models run thousands of random diagrams, with and without `break` and `stop`, and check these rules:
- With a tangled `par`, what comes before its end is still exact, and no reply is given a call that's below it, between other participants, or in another branch.
- More rounds of a loop change nothing unless a block is reported, and only then can a reply have several calls.
- In a diagram with no warnings, no reply answers a call if its caller or callee was destroyed in between, in any order of parallel parts and with any number of rounds.
- No pair or warning is given twice, and a reply's calls are in order.
- Who exists from the start follows the rule above. Using a participant that isn't created yet, an event for a destroyed one, and creating one that exists are all flagged. No warning about whether a participant exists is a false alarm.

**Speed and memory.** test/cost.sh runs twenty-seven large diagrams. It fails if the time for one grows much faster than its text and its result, or if a refusal takes as long as the whole text would. On random diagrams that repeat and nest, what the pairing keeps has to stay in proportion to the lines and the places. The figures above were measured by hand.
