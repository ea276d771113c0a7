import sequence { Diagram, Location, Message, Step }

// Parses a text that has one message and nothing else.
pub fn only_message(text: Str) -> Message {
  [:message(message)] = sequence.parse(text).steps else panic("expected one message")
  message
}

// Returns what a user is told about a text that's refused.
pub fn refusal(text: Str) -> Text {
  _ = sequence.parse(text) catch e { return "{e}" }
  "accepted"
}

// Parses a text whose lines are separated by semicolons, to keep a test's sketch on one line.
pub fn sketch(text: Str) -> Diagram { sequence.parse(text.replace("; ", "\n")) }

pub fn verdict(text: Str) -> Text { refusal(text.replace("; ", "\n")) }

pub fn warnings(text: Str) -> List<Text> { sketch(text).warnings.map(warning => "{warning}") }

// Returns, for each reply, the texts of the calls that it answers.
pub fn answered(text: Str) -> List<Text> {
  diagram = sketch(text)
  diagram.messages().filter_map(message => {
    :reply(calls) = message.kind else return none
    calls.map(at => diagram.message_at(at)?.text else "?").join(" or ")
  })
}

// A reply and the calls that it lists, or a deactivation and its activations.
pub data Closing { at: Location, closed: List<Location> }

pub fn closings_in(steps: [Step]) -> List<Closing> {
  var spare = copy steps
  take_closings(edit spare)
}

// Returns every closing in written order, and leaves the tree as it was before pairing.
pub fn take_closings(edit steps: List<Step>) -> List<Closing> {
  var found = List<Closing>()
  for edit step in steps {
    at = step.at()
    match edit step {
      :message(message) => if edit message.kind is :reply(calls) {
        found.push(Closing { at, closed: replace(edit calls, []) })
      }
      :event(event) => if edit event.kind is :deactivate(activations) {
        found.push(Closing { at, closed: replace(edit activations, []) })
      }
      :block(block) => for edit branch in block.branches {
        found.append(take_closings(edit branch.steps))
      }
      :note(_) | :autonumber(_) => {}
    }
  }

  found
}

pub fn Closing.closed_lines(self) -> List<Int> { @closed.map(at => at.line) }
