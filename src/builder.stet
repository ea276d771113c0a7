// Puts statements together into a tree.
import ./errors { ParseError, max_nesting }
import ./roster { Roster }
import ./statements { Statement }
import ./tree { Block, BlockKind, Branch, Location, Participant, Step }

pub data Outline { participants: Map<Text, Participant>, steps: List<Step> }

type Builder {
  roster: Roster = Roster.new(),
  steps: List<Step> = [],
  // The blocks whose end hasn't been reached, outermost first.
  open_blocks: List<OpenBlock> = [],
}

type OpenBlock { at: Location, kind: BlockKind, finished: List<Branch> = [], current: Branch }
  where finished.is_empty() or kind is :alt | :par

pub fn build(take statements: List<Statement>) -> Outline {
  var builder = Builder {}
  for statement in statements {
    if statement.content is :declaration(participant) { builder.roster.declare(participant) }
  }

  for statement in take statements { builder.add(statement) }
  if builder.open_blocks.last() is some(block) {
    fail ParseError { at: block.at, mistake: :unclosed_block(block.kind) }
  }

  Outline { participants: builder.roster.mentioned, steps: builder.steps }
}

fn Builder.add(edit self, take statement: Statement) {
  at = statement.at
  match take statement.content {
    :declaration(participant) => _ = @roster.mention(participant.name, at)
    :step(step) => @add_step(step)
    :leftward(message) => {
      _ = @roster.mention(message.receiver, at)
      @add_step(:message(message))
    }
    :block_start(kind, label) => {
      if @open_blocks.size >= max_nesting { fail ParseError { at, mistake: :nested_too_deep } }
      @open_blocks.push(OpenBlock { at, kind, current: Branch { at, label, steps: [] } })
    }
    :next_alternative(label) => if not @start_branch(:alt, at, label) {
      fail ParseError { at, mistake: :else_outside_alt }
    }
    :next_part(label) => if not @start_branch(:par, at, label) {
      fail ParseError { at, mistake: :and_outside_par }
    }
    :block_end => @end_block(at)
  }
}

// Returns false unless the innermost open block is of this kind.
fn Builder.start_branch(edit self, kind: BlockKind, at: Location, label: Str) -> Bool {
  require kind is :alt | :par

  edit block = @open_blocks.last() else return false
  if block.kind != kind { return false }
  block.finished.push(replace(edit block.current, Branch { at, label, steps: [] }))
  true
}

fn Builder.end_block(edit self, end: Location) {
  block = @open_blocks.pop() else fail ParseError { at: end, mistake: :end_outside_block }
  OpenBlock { at, kind, finished, current } = take block
  var branches = finished
  branches.push(current)
  @add_step(:block(Block { at, kind, branches, end }))
}

fn Builder.add_step(edit self, take step: Step) {
  match edit step {
    :message(message) => {
      message.sender = @roster.mention(message.sender, message.at)
      message.receiver = @roster.mention(message.receiver, message.at)
    }
    :note(note) => for edit name in note.participants { name = @roster.mention(name, note.at) }
    :event(event) => event.participant = @roster.mention(event.participant, event.at)
    :block(_) => {}  // Its steps have been through here already.
  }

  if edit @open_blocks.last() is some(block) {
    block.current.steps.push(step)
  } else {
    @steps.push(step)
  }
}
