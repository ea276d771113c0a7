// Parses lines such as "Client -> Server: hello" into a checked model of who says what to whom.

pub module

import ./src/builder
import ./src/destruction
import ./src/errors
import ./src/layout
import ./src/lifetimes
import ./src/meaning
import ./src/numbering
import ./src/pairing
import ./src/statements
import ./src/tree
import ./src/warnings
import ./src/ways

must only panic explicitly

pub type Location = tree.Location
pub type Number = tree.Number
pub type Participant = tree.Participant
pub type Step = tree.Step
pub type Message = tree.Message
pub type MessageKind = tree.MessageKind
pub type Note = tree.Note
pub type Placement = tree.Placement
pub type Event = tree.Event
pub type EventKind = tree.EventKind
pub type Autonumber = tree.Autonumber
pub type AutonumberValue = tree.AutonumberValue
pub type Block = tree.Block
pub type BlockKind = tree.BlockKind
pub type Branch = tree.Branch
pub type Warning = warnings.Warning
pub type Concern = warnings.Concern
pub type Link = warnings.Link
pub type ParseError = errors.ParseError
pub type Mistake = errors.Mistake

pub data Diagram {
  // By full name, in order of first mention.
  participants: Map<Text, Participant>,
  steps: List<Step>,
  // In order of their lines.
  warnings: List<Warning>,
}

// Fails at a line that has no clear meaning, that would make the numbers go back, or that goes past
// one of the limits in src/errors.stet.
pub fn parse(text: Str) -> Diagram fails ParseError {
  claim terminates

  // A message to or from a participant that may have been destroyed is always flagged.
  claim if succeeds {
    every who: Text, at: Location {
      if destruction.meets(result.steps, who, at, false) {
        result.warnings.has(Warning { at, concern: :destroyed(who) })
      }
    }
  }

  // On every way through the diagram, a reply is paired with the most recent open call that went
  // the other way, or else is flagged. So is a call that's left open, and a block whose ways leave
  // different calls open. Each such pair and warning can really happen, unless the channel is
  // tangled. The same goes for activations.
  claim if succeeds {
    every channel: pairing.Channel {
      ways.is_reported_rightly(result.steps, result.warnings, channel)
    }
  }

  // A block that ends the conversation is flagged if some way that leaves by its end has a call or
  // an activation open. No other is, unless some channel is tangled.
  claim if succeeds {
    ways.are_exits_reported_rightly(result.steps, result.warnings)
  }

  // A create is flagged if some way leads to it with a call to or from its participant open. No
  // other is, unless such calls are tangled.
  claim if succeeds {
    ways.are_creates_reported_rightly(result.steps, result.warnings)
  }

  // Unless its channel is tangled, no reply is given a call that's below it, between other
  // participants, or in another branch of a block that it's in.
  claim if succeeds {
    every channel: pairing.Channel, at: Location, call: Location {
      if ways.lists(result.steps, channel, :pair(at, call))
          and not ways.is_tangled(result.steps, channel) {
        ways.is_in_sight(result.steps, channel, at, call)
      }
    }
  }

  // The tree has just what the lines say, in order, under full names. Each participant is listed
  // once, in order of first mention.
  claim if succeeds and statements.read_all(text) returns all {
    layout.lines(result.steps) == meaning.lines(all, all)
      and result.participants.keys() == meaning.participants(all, all)
  }

  // No way leaves a par with its other parts half done.
  claim if succeeds { not layout.has_exit_from_par(layout.lines(result.steps)) }

  // No step has a name of more than 200 characters, even where a short alias was written.
  claim if succeeds {
    every line in layout.lines(result.steps) {
      every name in line.names { name.char_count() <= 200 }
    }
  }

  // However many ways there are, the replies and deactivations only list so many places.
  claim if succeeds { ways.extra_places(result.steps) <= 10_000_000 }

  // The tree and the warnings are both in order of their lines.
  claim if succeeds { layout.go_down(layout.lines(result.steps)) }
  claim if succeeds { result.warnings.map(warning => warning.at.line).is_sorted() }

  // Numbers follow the blocks and the autonumbers. No two messages have the same one, and they rise
  // down the page.
  claim if succeeds {
    numbering.is_numbered(result.steps, []) and numbering.rises(layout.messages(result.steps))
  }

  // Whatever the autonumbers say, the numbers on each branch rise, and that includes the blocks'.
  claim if succeeds { not numbering.goes_back(result.steps) }

  lines = statements.read_all(text)
  proof meaning.names_stay_short(lines, lines)
  var outline = builder.build(lines)
  numbering.number_steps(edit outline.steps, Number {})
  spec unpaired = outline.steps
  var found = pairing.pair_steps(edit outline.steps, errors.max_extra_places)
  proof {
    layout.alike_lines(outline.steps, unpaired)
    numbering.alike_is_numbered(outline.steps, unpaired, [])
    numbering.numbers_rise(outline.steps, [])
  }

  found.append(lifetimes.check(outline.steps))
  found.sort_by_int(warning => warning.at.line)
  Diagram { participants: outline.participants, steps: outline.steps, warnings: found }
}

// Returns every message, from every branch, in the order they were written.
pub fn Diagram.messages(self) -> List<Message> {
  claim result == layout.messages(@steps)

  messages_in(@steps)
}

// Finds a message by its place, such as a call that a reply answers.
pub fn Diagram.message_at(self, at: Location) -> read Message? { find_message(@steps, at) }

fn find_message(steps: [Step], at: Location) -> read Message? {
  match try steps.get(steps.partition_point(step => step.at().line <= at.line) - 1) {
    :message(message) if message.at == at => message
    :block(block) => {
      started = block.branches.partition_point(branch => branch.at.line <= at.line)
      find_message((try block.branches.get(started - 1)).steps, at)
    }
    else => none
  }
}

fn messages_in(steps: [Step]) -> List<Message> {
  claim result == layout.messages(steps)

  var messages = List<Message>()
  for step in steps {
    match step {
      :message(message) => messages.push(message)
      :block(block) => for branch in block.branches { messages.append(messages_in(branch.steps)) }
      :note(_) | :event(_) | :autonumber(_) => {}
    }
  }

  messages
}
