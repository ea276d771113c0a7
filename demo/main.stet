// A program that uses the package. It prints a numbered outline of the diagram in the file that
// it's given, and then its warnings.
import io
import sequence { Diagram, Message, Step }

fn main() -> u8 {
  [path] = Env.args() else {
    Log.line("usage: demo FILE")
    return 2
  }

  diagram = sequence.parse(io.read_text("{path}")) catch sequence.ParseError(error) {
    Log.line("{error}")
    return 1
  }

  Console.print("Participants: {diagram.participants.keys().join(", ")}")
  print_steps(diagram, diagram.steps, indent: "")
  for warning in diagram.warnings { Console.print("warning at {warning}") }
  0
}

fn print_steps(diagram: Diagram, steps: [Step], indent: Str) {
  for step in steps {
    match step {
      :message(message) => Console.print("{indent}{message.number} {describe(diagram, message)}")
      :note(note) => Console.print("{indent}({note.text})")
      :event(event) => match event.kind {
        :create => Console.print("{indent}{event.participant} is created")
        :destroy => Console.print("{indent}{event.participant} is destroyed")
        :activate | :deactivate(_) => {}
      }
      :block(block) => for branch in block.branches {
        Console.print("{indent}{branch.number} {block.kind.name} [{branch.label}]")
        print_steps(diagram, branch.steps, "{indent}  ")
      }
      :autonumber(_) => {}
    }
  }
}

fn describe(diagram: Diagram, message: Message) -> Text {
  Message { sender, receiver, text, .. } = message
  match message.kind {
    :call => "{sender} calls {receiver}: {text}"
    :signal => "{sender} signals {receiver}: {text}"
    :reply([]) => "{sender} replies to {receiver}, unasked: {text}"
    :reply(calls) => {
      numbers = calls.filter_map(at => diagram.message_at(at)).map(call => "{call.number}")
      "{sender} answers {numbers.join(" or ")}: {text}"
    }
  }
}
