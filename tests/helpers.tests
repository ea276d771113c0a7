// What the tests share. Every text here is a sketch, in which "; " ends a line too, so that a test
// can keep a diagram on one line.
import sequence { Diagram, Location, Message, Step }

pub fn sketch(text: Str) -> Diagram { sequence.parse(text.replace("; ", "\n")) }

// Returns "accepted", or else what a user is told about the sketch.
pub fn verdict(text: Str) -> Text {
  _ = sketch(text) catch e { return "{e}" }
  "accepted"
}

// The sketch has to have one message and nothing else.
pub fn only_message(text: Str) -> Message {
  [:message(message)] = sketch(text).steps else panic("expected one message")
  message
}

// Returns the numbers of the messages, with spaces between them.
pub fn numbers(text: Str) -> Text {
  sketch(text).messages().map(message => "{message.number}").join(" ")
}

pub fn warnings(text: Str) -> List<Text> { sketch(text).warnings.map(warning => "{warning}") }

// Returns, for each reply, the texts of the calls that it answers.
pub fn answered(text: Str) -> List<Text> {
  diagram = sketch(text)
  diagram.messages().filter_map(message => {
    :reply(calls) = message.kind else return none
    calls.map(at => diagram.message_at(at)?.text else "?").join(" or ")
  })
}

// A reply and the calls that it lists, or a deactivation and its activations.
pub data Closing { at: Location, closed: List<Location> }

pub fn closings_in(steps: [Step]) -> List<Closing> {
  var spare = copy steps
  take_closings(edit spare)
}

// Returns every closing in written order, and leaves the tree as it was before pairing.
pub fn take_closings(edit steps: List<Step>) -> List<Closing> {
  var found = List<Closing>()
  for edit step in steps {
    at = step.at()
    match edit step {
      :message(message) => if edit message.kind is :reply(calls) {
        found.push(Closing { at, closed: replace(edit calls, []) })
      }
      :event(event) => if edit event.kind is :deactivate(activations) {
        found.push(Closing { at, closed: replace(edit activations, []) })
      }
      :block(block) => for edit branch in block.branches {
        found.append(take_closings(edit branch.steps))
      }
      :note(_) | :autonumber(_) => {}
    }
  }

  found
}

pub fn Closing.closed_lines(self) -> List<Int> { @closed.map(at => at.line) }
