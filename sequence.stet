// Parses lines such as "Client -> Server: hello" into a checked model of who says what to whom.

pub module

import ./src/builder
import ./src/errors
import ./src/statements
import ./src/tree

must only panic explicitly

pub type Location = tree.Location
pub type Participant = tree.Participant
pub type Step = tree.Step
pub type Message = tree.Message
pub type MessageKind = tree.MessageKind
pub type Note = tree.Note
pub type Placement = tree.Placement
pub type Event = tree.Event
pub type EventKind = tree.EventKind
pub type Block = tree.Block
pub type BlockKind = tree.BlockKind
pub type Branch = tree.Branch
pub type ParseError = errors.ParseError
pub type Mistake = errors.Mistake

pub data Diagram {
  // By full name, in order of first mention.
  participants: Map<Text, Participant>,
  steps: List<Step>,
}

// Fails at a line that has no clear meaning.
pub fn parse(text: Str) -> Diagram fails ParseError {
  outline = builder.build(statements.read_all(text))
  Diagram { participants: outline.participants, steps: outline.steps }
}
