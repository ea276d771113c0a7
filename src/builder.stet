// Puts statements together into a tree.
import ./roster { Roster }
import ./statements { Statement }
import ./tree { Participant, Step }

pub data Outline { participants: Map<Text, Participant>, steps: List<Step> }

type Builder { roster: Roster = Roster.new(), steps: List<Step> = [] }

pub fn build(take statements: List<Statement>) -> Outline {
  var builder = Builder {}
  for statement in statements {
    if statement.content is :declaration(participant) { builder.roster.declare(participant) }
  }

  for statement in take statements {
    match take statement.content {
      :declaration(participant) => _ = builder.roster.mention(participant.name, participant.at)
      :step(step) => builder.add_step(step)
      :leftward(message) => {
        _ = builder.roster.mention(message.receiver, message.at)
        builder.add_step(:message(message))
      }
    }
  }

  Outline { participants: builder.roster.mentioned, steps: builder.steps }
}

fn Builder.add_step(edit self, take step: Step) {
  match edit step {
    :message(message) => {
      message.sender = @roster.mention(message.sender, message.at)
      message.receiver = @roster.mention(message.receiver, message.at)
    }
    :note(note) => for edit name in note.participants { name = @roster.mention(name, note.at) }
    :event(event) => event.participant = @roster.mention(event.participant, event.at)
  }

  @steps.push(step)
}
