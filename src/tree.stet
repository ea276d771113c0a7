// The typed tree that a text is parsed into. It refers to participants by their full names. Names
// and aliases are in Unicode's composed form (NFC).

// Both count from 1, and a column counts characters.
pub data Location { line: Int, column: Int }

pub Location is Shown {
  fn text(self) -> Text { "{@line}:{@column}" }
}

// A hierarchical number, such as 2.1.3. Those in a parsed diagram all have at least one part.
pub data Number { parts: List<Int> = [] }

pub Number is Ordered

pub Number is Shown {
  fn text(self) -> Text { @parts.map(part => "{part}").join(".") }
}

// `at` is its declaration, or its first mention if it has none.
pub data Participant { at: Location, name: Text, alias: Text? = none, is_actor: Bool = false }

pub type Step = message(Message) | note(Note) | event(Event) | block(Block) | autonumber(Autonumber)

pub fn Step.at(self) -> Location {
  match self {
    :message(message) => message.at
    :note(note) => note.at
    :event(event) => event.at
    :block(block) => block.at
    :autonumber(autonumber) => autonumber.at
  }
}

pub data Message {
  at: Location,
  number: Number = Number {},
  sender: Text,
  receiver: Text,
  kind: MessageKind,
  text: Text,
}

// A call waits for a reply, and a signal doesn't. A reply has the places of the calls that it
// answers, in order. That's one call, unless the diagram has a warning.
pub type MessageKind = call | reply(List<Location>) | signal

pub data Note { at: Location, placement: Placement, participants: List<Text>, text: Text }

pub type Placement = over | left | right

// Something that happens to one participant.
pub data Event { at: Location, participant: Text, kind: EventKind }

// A deactivation has the places of the activations that it ends, as a reply has its calls'.
pub type EventKind = activate | deactivate(List<Location>) | create | destroy

// The next message or block on its branch takes `value` as the last part of its number.
pub data Autonumber { at: Location, value: AutonumberValue }

pub const max_autonumber = 1_000_000

pub type AutonumberValue = Int where 1 <= it <= max_autonumber

// A block has at least one branch, and only an alt or a par has more.
pub data Block {
  at: Location,
  number: Number = Number {},
  kind: BlockKind,
  branches: List<Branch>,
  end: Location,
} where branches.size == 1 or (branches.size > 1 and kind is :alt | :par)

// A way that gets to the end of a break leaves the innermost loop around it. After a stop, or a
// break that's in no loop, the conversation is over.
pub type BlockKind = alt | opt | loop | par | break | stop

// An alt without an else is the same as an opt, and a loop may have no rounds.
pub fn Block.may_be_skipped(self) -> Bool { @kind != :par and @branches.size < 2 }

pub data Branch { at: Location, number: Number = Number {}, label: Text, steps: List<Step> }
