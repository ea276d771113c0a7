// Draws a random tree, writes it down in any of the ways that the README allows, and expects to
// read the same tree back. Only the package's types are used to write it.
import random
import unicode
import sequence {
  Autonumber, Block, BlockKind, Branch, Event, EventKind, Location, Message, MessageKind, Note,
  Number, Participant, Placement, Step,
}
import ./helpers { take_closings }

// A participant's full name, and the alias that a declaration may give it.
const cast: List<(Text, Text)> = [
  ("A", "a"),
  ("db", "DB"),
  ("Web Shop", "shop"),
  ("auth-service.v2", "loop"),
  ("end", "as"),
  ("Küche", "客户"),
  ("x: y -> z, #1", "of"),
  ("Note", "over there"),
  ("Stop", "break"),
  ("autonumber", "20"),
  ("Việt Café", "서버"),
]

const texts: List<Text> = [
  "",
  "hi",
  "a: b",
  "x -> y # 1",
  `say "no`,
  "end",
  "grüß  dich",
  "e\u{301}",
]

const spaces: List<Text> = [" ", " ", "  ", "\t", "\u{a0}"]

table Arrow | right: Str | left: Str | kind: MessageKind {
  call      | "->"       | "<-"      | :call
  reply     | "-->"      | "<--"     | :reply([])
  signal    | "->>"      | "<<-"     | :signal
}

type Writer {
  rng: random.Rng,
  // Those that have a declaration, or will have one by the end of the text.
  declared: Map<Text, Participant> = Map(),
  unwritten: Set<Text> = Set(),
  mentioned: Map<Text, Location> = Map(),
  lines: List<Text> = [],
  // The same diagram, line for line, with full names, arrows that point right and nothing else.
  plain_lines: List<Text> = [],
  // The kinds of block that may begin here.
  kinds: List<BlockKind> = [:alt, :opt, :loop, :par, :break, :stop],
}

data Sample { text: Text, plain_text: Text, steps: List<Step>, participants: List<Participant> }

fn draw(seed: Int, size: Int) -> Sample {
  var writer = Writer { rng: random.new(seed) }
  for (name, alias) in cast {
    if writer.one_in(3) { continue }
    writer.unwritten.add(name)
    writer.declared[name] = Participant {
      at: Location { line: 0, column: 0 },
      name,
      alias: if writer.one_in(4) { none } else { alias },
      is_actor: writer.one_in(2),
    }
  }

  steps = writer.steps(size, parent: [])
  for name in writer.unwritten.keys() { writer.declare(name) }
  ending = writer.pick(["\n", "\r\n", "\r"])
  Sample {
    text: writer.pick(["", "\u{feff}"]) + writer.lines.join(ending) + writer.pick(["", ending]),
    plain_text: writer.plain_lines.join("\n"),
    steps,
    participants: writer.mentioned.map((name, at) => {
      writer.declared.get(name) else Participant { at, name }
    }),
  }
}

fn Writer.steps(edit self, size: Int, parent: [Int]) -> List<Step> {
  var steps = List<Step>(), left = size, reached = 0, next = 1
  while left > 0 {
    left -= 1
    number = Number { parts: parent + [next] }
    match @rng.below(11) {
      0 => _ = @write([@pick(["", "#", "# A -> B", "#end"])], plain: "")
      1 => if @rng.choice(@declared.keys()) is some(name) { @declare(name) }
      2 => steps.push(:note(@note()))
      3 | 4 => steps.push(:event(@event()))
      5 | 6 => {
        inner = @rng.below(left + 1)
        steps.push(:block(@block(inner, number)))
        left -= inner
        reached = next
        next += 1
      }
      7 => {
        next = reached + 1 + @rng.below(20)
        steps.push(:autonumber(@autonumber(next)))
      }
      else => {
        steps.push(:message(@message(number)))
        reached = next
        next += 1
      }
    }
  }

  steps
}

fn Writer.declare(edit self, name: Str) {
  participant = copy @declared[name]
  var words: List<Text> = [
    @keyword(if participant.is_actor { "actor" } else { "participant" }),
    @quote(name),
  ]
  if participant.alias is some(alias) { words.append([@space(), @keyword("as"), @quote(alias)]) }
  at = @write(words, plain: "")
  if @unwritten.swap_remove(name) { @declared[name].at = at }
  @mention([name], at)
}

fn Writer.message(edit self, number: Number) -> Message {
  (sender, receiver, text) = (@someone(), @someone(), @pick(texts))
  arrow = Arrow.all[@rng.below(3)]
  (first, symbol, second) = if @one_in(2) {
    (sender, arrow.right, receiver)
  } else {
    (receiver, arrow.left, sender)
  }

  words: List<Text> = [@spell(first), symbol, @spell(second), @colon(text), text]
  at = @write(words, plain: "\"{sender}\" {arrow.right} \"{receiver}\"")
  @mention([first, second], at)
  Message { at, number, sender, receiver, kind: arrow.kind, text }
}

fn Writer.note(edit self) -> Note {
  (placement, text) = (Placement.all[@rng.below(3)], @pick(texts))
  var words: List<Text> = [@keyword("note"), @keyword(placement.name)], participants = List<Text>()
  if placement != :over { words.push(@keyword("of")) }
  for index in 0..=@rng.below(3) {
    participants.push(@someone())
    words.append([if index == 0 { "" } else { "," }, @spell(participants[index])])
  }

  at = @write(words + [@colon(text), text], plain: "")
  @mention(participants, at)
  Note { at, placement, participants, text }
}

fn Writer.event(edit self) -> Event {
  kinds: List<(Str, EventKind)> = [
    ("activate", :activate),
    ("deactivate", :deactivate([])),
    ("create", :create),
    ("destroy", :destroy),
  ]

  (word, kind) = kinds[@rng.below(4)]
  participant = @someone()
  at = @write([@keyword(word), @spell(participant)], plain: "{word} \"{participant}\"")
  @mention([participant], at)
  Event { at, participant, kind }
}

fn Writer.autonumber(edit self, value: Int) -> Autonumber {
  at = @write([@keyword("autonumber"), value.zero_pad(@rng.below(5))], plain: "")
  Autonumber { at, value }
}

fn Writer.block(edit self, size: Int, number: Number) -> Block {
  outer_kinds = copy @kinds
  kind = outer_kinds[@rng.below(outer_kinds.size)]
  if kind == :par { @kinds.retain(each => each is not :break | :stop) }
  if kind == :loop { @kinds.push_unique(:break) }
  count = if kind is :alt | :par { 1 + @rng.below(3) } else { 1 }
  var branches = List<Branch>()
  for position in 1..=count {
    word = if position == 1 { kind.name } else if kind == :alt { "else" } else { "and" }
    label = @pick(texts)
    at = @write([@keyword(word), label], plain: word)
    parts = if kind is :alt | :par { number.parts + [position] } else { number.parts }
    steps = @steps(size / count, parent: parts)
    branches.push(Branch { at, number: Number { parts }, label, steps })
  }

  @kinds = outer_kinds
  end = @write([@keyword("end")], plain: "end")
  Block { at: branches[0].at, number, kind, branches, end }
}

// Adds a line with or without spaces around each word, and returns the place of the first.
fn Writer.write(edit self, words: [Text], plain: Str) -> Location {
  indent = @pick(spaces).repeat(@rng.below(3))
  var line = indent
  for word in words {
    line.add(word + if @one_in(2) { "" } else { @space() })
  }

  @lines.push(line)
  @plain_lines.push(plain)
  Location { line: @lines.size, column: indent.char_count() + 1 }
}

fn Writer.mention(edit self, names: [Text], at: Location) {
  for name in names { _ = @mentioned.get_or_insert(name, at) }
}

// Half of the picks are from just two participants, so that calls and replies often meet.
fn Writer.someone(edit self) -> Text {
  cast[@rng.below(if @one_in(2) { 2 } else { cast.size })].0
}

fn Writer.spell(edit self, name: Str) -> Text {
  alias = copy @declared.get(name)?.alias
  @quote(if @one_in(2) { name } else { alias else name })
}

// Each character may be composed or not.
fn Writer.quote(edit self, name: Str) -> Text {
  typed =
    name.char_list().map(char => if @one_in(2) { "{char}" } else { unicode.nfd("{char}") }).join("")
  if name.has(' ') or @one_in(4) { "\"{typed}\"" } else { typed }
}

fn Writer.keyword(edit self, word: Str) -> Text {
  @pick([word, word.upper_ascii(), word[..1].upper_ascii() + word[1..]]) + @space()
}

fn Writer.colon(edit self, text: Str) -> Text {
  if text == "" and @one_in(2) { "" } else { ":" }
}

fn Writer.space(edit self) -> Text { @pick(spaces) }

fn Writer.pick(edit self, choices: [Text]) -> Text { choices[@rng.below(choices.size)] }

fn Writer.one_in(edit self, count: Int) -> Bool { @rng.below(count) == 0 }

fn expect_read_back(sample: Sample) {
  var diagram = sequence.parse(sample.text), plain = sequence.parse(sample.plain_text)
  for message in diagram.messages() { expect diagram.message_at(message.at) == message }

  // The models only run plain diagrams, so this carries their checks over to every spelling.
  expect take_closings(edit diagram.steps).map(closing => closing.closed_lines())
    == take_closings(edit plain.steps).map(closing => closing.closed_lines())
  expect diagram.warnings.map(warning => (warning.at.line, warning.concern))
    == plain.warnings.map(warning => (warning.at.line, warning.concern))

  expect (sample.text, diagram.steps) == (sample.text, sample.steps)
  expect diagram.participants.values() == sample.participants
  expect diagram.participants.keys() == sample.participants.map(participant => participant.name)
}

test "a tree is read back however it's spelled" {
  set_time_limit(120s)
  for seed in 0..1000 { expect_read_back(draw(seed, seed % 25)) }
}

test "a tree of up to 255 steps is read back however it's spelled" (seed: Int, size: u8) {
  expect_read_back(draw(seed, size))
}
