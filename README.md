# sequence
A Stet package that parses lines like `Client -> Server: hello` into a checked model of who says what to whom. You get a typed tree, the participants in order, hierarchical message numbers, the call that each reply answers, and warnings with their lines and columns.

Add it to a project with `stet add PATH_TO_THIS_FOLDER local/sequence`, and then:

```stet
import local/sequence

fn main() {
  diagram = sequence.parse("""
    Client -> Server: hello
    alt welcome
      Server --> Client: hi
    else overloaded
      destroy Server
    end
    Client ->> Server: bye
    """)

  for message in diagram.messages() {
    Console.print("{message.number} {message.sender} to {message.receiver}: {message.text}")
    if message.kind is :reply([at]) and diagram.message_at(at) is some(call) {
      Console.print("  answers {call.number}")
    }
  }

  for warning in diagram.warnings { Console.print("{warning}") }
}
```
```text
1 Client to Server: hello
2.1.1 Server to Client: hi
  answers 1
3 Client to Server: bye
1:1: this call from Client to Server may never be answered
2:1: the ways through this block leave different calls from Client to Server open
7:1: Server may have been destroyed
```

demo/main.stet walks the whole tree. To try it on a file, such as demo/checkout.seq or demo/retry.seq:

    stet build demo/main.stet -o tmp/demo && tmp/demo demo/checkout.seq

## The text
Each line is one statement. Indentation and blank lines don't matter, and a line that starts with `#` is a comment.

| Line | Meaning |
|-|-|
| `A -> B: text` | A call, which waits for a reply. The colon and text are optional. |
| `B --> A: text` | A reply. |
| `A ->> B: text` | A signal, which needs no reply. |
| `<-`, `<--`, `<<-` | The same three arrows, pointing left. |
| `participant "Web Shop" as Shop`, `actor User` | An optional declaration. The name and the alias can both be used. |
| `note over A, B: text` | A note, which can also be `left of` or `right of`. |
| `activate A`, `deactivate A` | An activation. They can be nested. |
| `create A`, `destroy A` | The start and end of a participant's life. |
| `alt label` … `else label` … `end` | Alternatives, of which exactly one runs. With no `else`, it's an `opt`. |
| `opt label` … `end` | Steps that may be skipped. |
| `loop label` … `end` | Steps that run any number of times, or not at all. |
| `par label` … `and label` … `end` | Parts that all run, mixed in any order. |
| `break label` … `end` | Steps that may be skipped, or else run and leave the innermost loop. |
| `stop label` … `end` | Steps that may be skipped, or else run and end the conversation. |
| `autonumber 20` | The next message or block on this branch takes 20, and the others count on from there. |

A name is made of letters, digits, `_`, `.` and inner hyphens, or is anything in double quotes. Every name and alias, quoted or not, is taken in Unicode's composed form (NFC), and the result gives it that way. So `Café` is one participant however its é was typed, while `db` and `DB` are two. Columns count what you wrote, and labels and texts stay as written.

A line ends in LF, CR LF or CR. Some editors also break a line at U+000B, U+000C, U+0085, U+2028 or U+2029, and others don't. So a line, even a comment, is refused if it has one of those anywhere between its first and last characters that aren't spaces. The error is at the first of them, gives its code, and comes ahead of any other mistake in that line. At either end of a line, they're just spaces.

A byte order mark at the start of any line is ignored, and isn't counted as a column, so files can be joined.

A line that starts with `else` or `and` and then an arrow, such as `else -> fallback`, is refused, since it could be a message or a new branch. Put the name in quotes, or start the label with a word.

### Creating and destroying
A participant with no `create` exists from the start. One with a `create` only does if some way leads to its first `create` from a `destroy` of it that's written above. For this, loops run any number of times, and parallel parts mix in any order. So a `destroy` and then a `create` is a restart, but not if the `destroy` is in a `stop` that the `create` comes after.

A call doesn't survive a restart. So a `create` gets a warning if a call to or from its participant may be open there:

```text
Client -> Worker: job
destroy Worker
create Worker
Worker --> Client: done
```
```text
3:1: a call to or from Worker may still be open when it's created
```

### Leaving early
A way that enters a `break` or a `stop`, and gets to its `end`, doesn't go on to the next line. After a `break`, it goes on below the `end` of the innermost loop, through any other blocks in between. After a `stop`, or a `break` that's in no loop, the conversation is over. If they're nested, a way leaves by the first such `end` that it gets to.

```text
Client -> Server: get
stop no token
  Server --> Client: 401
end
loop three tries
  Server -> Worker: fetch
  break ok
    Worker --> Server: page
  end
  Worker --> Server: busy
end
Server --> Client: done
```

That has no warnings, since each call is answered once on every way. Without its third line, it has two:

```text
1:1: this call from Client to Server may never be answered
2:1: this block may end the conversation with a call or an activation still open
```

Leaving a `par` would leave its other parts half done. So a `stop` inside one is refused, and so is a `break` unless its loop is inside the `par` too.

### Choosing the numbers
An `autonumber` has a value from 1 to 1,000,000, and counting may go on past that. Inside a block, it sets only the last part of the number, until the end of its branch.

```text
autonumber 20
Client -> Server: this is 20
opt
  autonumber 5
  Server ->> Log: this is 21.5
end
Server --> Client: this is 22
```

If several come with no message or block between them, the last one counts, and one with none after it on its branch changes nothing. Each is a step in the tree, with its place and its value, and takes no number itself.

Numbers can skip ahead, but they can't go back or repeat. If that text went on with `autonumber 22` and another message, it would be refused:

```text
8:1: numbers have to rise, and this branch has already reached 22
```

## The result
`parse(text)` returns a `Diagram`. If a line has no clear meaning, would make the numbers go back, or goes past a limit, it fails with a `ParseError`, which has a place and a `mistake`, and prints as a sentence.

| Part of a Diagram | What it is |
|-|-|
| `participants` | A Map by full name, in order of first mention. The tree always uses full names. |
| `steps` | The tree: messages, notes, events, autonumbers, and blocks whose branches have steps of their own. src/tree.stet has the types. |
| `warnings` | In order of their lines. Each has a place and a `concern`, which src/warnings.stet lists. |
| `messages()`, `message_at(place)` | Every message in written order, and the one at a place. |

**The result isn't all that you wrote.** It keeps no comments, and doesn't say which way an arrow pointed, or whether a name or its alias was used. So a tool that writes the text back out loses those.

**Numbers.** Messages and blocks count from 1 within their branch, or on from an `autonumber`. The third in block 2 is 2.3. An `alt` or a `par` adds a level for the branch, so the third in its first branch is 2.1.3.

**Replies.** A reply pairs with the most recent unanswered call going the other way on its own branch, and `:reply(calls)` has that call's place. In a diagram with no warnings there's exactly one. Otherwise there may be none, or one for each way that leads to the reply. A deactivation is paired with its activation in the same way.

**The written order of a `par`'s parts decides its pairs, with no warning.** The parts answer earlier calls in that order, and the calls that they leave open count as made in that order. So if one part sends `A -> B: read` and the next sends `A -> B: write`, the first reply below the `par` lists only `write`, though either could have come last.

**Warnings** are given for what goes wrong on any way through the diagram:
- a reply with no open call, or a call that's never answered
- an `alt`, `opt` or `loop` whose ways leave different calls open. Only the ways that get to its own `end` count, and for a loop, those that leave it by a `break`
- the same three, for activations
- a `stop`, or a `break` that's in no loop, that may end the conversation with a call or an activation open. What's open also gets its own warning, once
- a message or an event for a participant that has been destroyed or not yet created, and a `create` of one that exists
- a `create` of a participant that has a call open, to it or from it. That's one warning, however many calls there are, and their replies still list them

For calls and activations, a loop is followed for one round or none, and that round may end early. If more rounds could change the answer, the loop itself gets a warning. An uneven block inside a `par` can lead to extra pairs and warnings, if another part has the same caller and callee or activates the same participant (a *tangled* `par`, in NOTES.md).

## Limits, time and memory
A text is refused if it goes past one of these:
- **A name or an alias has at most 200 characters,** counted in its composed form, without its quotes or the spaces just inside them. Labels and the texts of messages and notes have no limit.
- **Replies and deactivations list at most 10,000,000 extra places.** For each, count the places that it lists beyond its first. Going down the page, the one that takes the sum past the limit is refused, and nothing below it is paired.
- **Blocks can be nested 100 deep.**

A million ordinary lines take under a second, and an ordinary 100 KB takes a few milliseconds. A hostile text can take far more, so limit the size of any that you don't trust. **The most that we could make 100 KB take is about two and a half minutes, or 1.7 GB.** These are the worst texts that a search found, in a native build, and not proved bounds:

| Text | At 100 KB | At 10 KB |
|-|-|-|
| The most memory. Inside 100 nested `opt`s, each line is a call to or from a different participant, and its other end is an alias for 200 four-byte characters. Every block warns of every call, and has a `break` and a `stop` after it. | 1.7 GB, 9 s | 140 MB |
| The most time. Thousands of calls, optional runs of replies, and then a loop with some 1,900 `break`s that each come after one more reply and make a call, all inside 98 nested `par`s that have the same caller and callee. | 150 s, 1.1 GB | 0.6 s |

Memory grows in proportion to the text, times how deeply its blocks are nested, and with the places that are listed, up to their limit. Time can grow faster than the text. 12,000 optional calls and then 12,000 replies (276 KB) are refused in 2 s and 240 MB. 5,000 `stop`s that each leave 5,000 calls open (160 KB) take 0.02 s and 13 MB.

## What's proved, and what's tested
**Proved,** for every diagram that `parse` returns. Most of the claims are at the top of `parse`. They start from the lines as they were read: reading a line, and accepting every text that should be accepted, are only tested.

About calls and activations:
- **Pairs.** On every way through the diagram, a reply lists the most recent unanswered call going the other way, or is flagged if there's none. A call that's still open at the end of a way is flagged, even if that way ends early.
- **Uneven blocks.** An `alt`, `opt` or `loop` is reported if the ways that get to its `end` leave different calls open. For a loop, those that leave it by a `break` count too.
- **Activations** are paired and flagged by the same rules.
- **Ending early.** A `stop`, or a `break` that's in no loop, is flagged if it may end the conversation with a call or an activation open.
- **Restarts.** A `create` is flagged if a call to or from its participant may be open there.
- **Nothing false.** Each of those pairs and warnings is true of some way. No reply is given a call that's below it, between other participants, or in another branch of a block that it's in.

Those proofs have three gaps (src/ways.stet defines the ways):
- They follow a loop for one round or none. That a loop is reported if more rounds would change the answer is only tested.
- They don't mix the parts of a `par`. The parts answer earlier calls in written order, and never each other's. Nor does a `create` in one part see the calls that another makes.
- "Nothing false" isn't proved for a caller and callee, or a participant's activations, that a *tangled* `par` (above) uses anywhere in the diagram. In a diagram with such a `par`, it isn't proved for any warning about ending early, or about a `create` of that `par`'s caller or callee. Nothing is missed in any of those cases.

About the rest:
- **Destroyed participants.** A message is flagged if its sender or receiver may have been destroyed, and not created again, on a way that leads there. That includes a `destroy` in a `break`, in any earlier round of a loop, or in another part of a `par`. One in another alternative of the same `alt` only counts if a loop leads from it to the message. src/destruction.stet has the exact rule.
- **The tree** has exactly the steps and blocks that were read, in order and nested as written, with each alias replaced by its full name. No `break` or `stop` in it would leave a `par`.
- **Participants** are listed by full name, once each, in order of first mention.
- **Numbers** follow the blocks and the `autonumber`s as described above. They rise down the page, so no two messages share one, and nor do a message and a block on the same branch. A text is only refused for its numbers if they would go back or repeat.
- **Order.** `messages()` has every message, in written order. Warnings are in order of their lines.
- **Two of the limits.** No message, note or event has a name of more than 200 characters, and the replies and deactivations list at most 10,000,000 extra places.

On any text, parsing ends, and no index or sum goes out of range, apart from the checks at run time below. How much time, memory and stack it takes isn't proved.

**Only tested:**
- Reading the text: what each line means, its place, and which texts are accepted or refused. Random trees are written out in all the spellings, with their names composed or not, and have to be read back the same. A line that starts with `else` or `and` has to keep its branch or be refused, whatever follows the word. Two lines that any of Unicode's line breaks joins have to keep their steps or be refused, and a byte order mark at the start of a line has to change nothing.
- That a `break` or a `stop` is only refused where it would leave a `par`, and at its word.
- That an `autonumber` that goes back is refused at its own line, and that an accepted one gives the same participants, pairs and warnings as a comment would. Thousands of random diagrams are checked for both.
- That a text within the limits is accepted, which line is refused otherwise, the limit on nesting, and the limit on an alias or on a name that's only declared.
- The details of each participant (its place, its alias and whether it's an actor), and `message_at`.
- Against a model that runs thousands of small random diagrams in every way, with and without `break` and `stop`:
  - With a tangled `par`, what comes before its end is still exact, and no reply is given a call that's below it, between other participants, or in another branch.
  - More rounds of a loop change nothing unless a block is reported, and only then can a reply have several calls.
  - In a diagram with no warnings, no reply answers a call if its caller or callee was destroyed in between, in any order of parallel parts and with any number of rounds.
  - No pair or warning is given twice, and a reply's calls are in order.
  - Who exists from the start follows the rule above. Using a participant that isn't created yet, an event for a destroyed one, and creating one that exists are all flagged. None of the warnings about creating and destroying is a false alarm.
- Speed. test/cost.sh runs twenty-seven large diagrams, and fails if the time for one grows much faster than its text and its result, or if a refusal takes as long as the whole text would.
- Memory. On random diagrams that repeat and nest, what the pairing keeps has to stay in proportion to the lines and the places. The figures above were measured by hand.

**Checked at run time:** three assumptions about the pairing's own bookkeeping, one of which is that a count doesn't overflow. They panic if they're wrong.
