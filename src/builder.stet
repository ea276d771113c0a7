// Puts statements together into a tree.
import ./errors { ParseError, max_nesting }
import ./layout { Line }
import ./meaning
import ./roster { Roster }
import ./statements { Statement, go_down }
import ./tree { Block, BlockKind, Branch, Location, Participant, Step }

pub data Outline { participants: Map<Text, Participant>, steps: List<Step> }

type Builder {
  roster: Roster,
  steps: List<Step> = [],
  // The blocks whose end hasn't been reached, outermost first.
  open_blocks: List<OpenBlock> = [],
}

type OpenBlock { at: Location, kind: BlockKind, finished: List<Branch> = [], current: Branch }
  where finished.is_empty() or kind is :alt | :par

pub fn build(take statements: List<Statement>) -> Outline {
  proved require go_down(statements) and every statement in statements { statement.is_one_line() }
  spec all = old statements
  claim if succeeds { layout.lines(result.steps) == meaning.lines(all, all) }
  claim if succeeds { layout.go_down(layout.lines(result.steps)) }
  claim if succeeds { not layout.has_exit_from_par(layout.lines(result.steps)) }
  claim if succeeds { result.participants.keys() == meaning.participants(all, all) }

  var builder = Builder { roster: Roster.new(statements) }
  for index, statement in take statements {
    invariant builder.lines() == meaning.lines(all[..index], all)
    invariant builder.is_well_nested()

    // Its participants are those that have been mentioned so far.
    invariant builder.listed() == meaning.participants(all[..index], all)

    builder.add(statement)
  }

  if builder.open_blocks.last() is some(block) {
    fail ParseError { at: block.at, mistake: :unclosed_block(block.kind) }
  }

  proof meaning.lines_go_down(all, all)
  Outline { participants: builder.roster.mentioned, steps: builder.steps }
}

fn Builder.add(edit self, take statement: Statement) {
  proved require statement.is_one_line()
  spec all = old @roster.statements
  claim @roster.statements == all
  claim if succeeds {
    @lines() == (old self).lines() + meaning.statement_lines(old statement, all)
  }

  claim if succeeds {
    @listed() == meaning.mentioning((old self).listed(), meaning.names_in(old statement), all)
  }

  claim if succeeds and (old self).is_well_nested() { @is_well_nested() }

  at = statement.at
  match take statement.content {
    :declaration(participant) => _ = @roster.mention(participant.name, at)
    :step(step) => @add_step(step)
    :leftward(message) => {
      _ = @roster.mention(message.receiver, at)
      @add_step(:message(message))
    }
    :block_start(kind, label) => {
      if @open_blocks.size >= max_nesting { fail ParseError { at, mistake: :nested_too_deep } }
      if @would_leave_par(kind) { fail ParseError { at, mistake: :leaves_par } }
      @open_blocks.push(OpenBlock { at, kind, current: Branch { at, label, steps: [] } })
    }
    :next_alternative(label) => if not @start_branch(:alt, at, label) {
      fail ParseError { at, mistake: :else_outside_alt }
    }
    :next_part(label) => if not @start_branch(:par, at, label) {
      fail ParseError { at, mistake: :and_outside_par }
    }
    :block_end => @end_block(at)
  }
}

// A break leaves the blocks around it as far as the innermost loop, and a stop leaves them all.
fn Builder.would_leave_par(self, kind: BlockKind) -> Bool {
  claim result == layout.leaves_par(kind, @kinds())

  match kind {
    :break => @open_blocks.last_where(block => block.kind is :loop | :par)?.kind == :par
    :stop => @open_blocks.any(block => block.kind == :par)
    :alt | :opt | :loop | :par => false
  }
}

// Returns false unless the innermost open block is of this kind.
fn Builder.start_branch(edit self, kind: BlockKind, at: Location, label: Str) -> Bool {
  require kind is :alt | :par
  claim if result {
    @lines() == (old self).lines() + [Line { at, form: :next_branch(kind), text: label }]
  }

  edit block = @open_blocks.last() else return false
  if block.kind != kind { return false }
  block.finished.push(replace(edit block.current, Branch { at, label, steps: [] }))
  true
}

fn Builder.end_block(edit self, end: Location) {
  claim if succeeds {
    @lines() == (old self).lines() + [Line { at: end, form: :end }]
  }

  block = @open_blocks.pop() else fail ParseError { at: end, mistake: :end_outside_block }
  OpenBlock { at, kind, finished, current } = take block
  var branches = finished
  branches.push(current)
  @place(:block(Block { at, kind, branches, end }))
}

fn Builder.add_step(edit self, take step: Step) {
  proved require step is not :block(_)
  spec line = layout.first_line(old step)
  spec all = old @roster.statements
  claim @roster.statements == all
  claim @lines() == (old self).lines() + [meaning.in_full(line, all)]
  claim @listed() == meaning.mentioning((old self).listed(), line.names, all)

  match edit step {
    :message(message) => {
      message.sender = @roster.mention(message.sender, message.at)
      message.receiver = @roster.mention(message.receiver, message.at)
    }
    :note(note) => for index, edit name in note.participants {
      invariant @roster.statements == all
      invariant @listed() == meaning.mentioning((old self).listed(), line.names[..index], all)
      invariant every i in 0..index {
        note.participants[i] == meaning.full_name(line.names[i], all)
      }

      name = @roster.mention(name, note.at)
    }
    :event(event) => event.participant = @roster.mention(event.participant, event.at)
    :block(_) | :autonumber(_) => {}
  }

  proof meaning.named_in_full(layout.first_line(step), line, all)
  @place(step)
}

// Puts a finished step at the end of the innermost open branch.
fn Builder.place(edit self, take step: Step) {
  claim @lines() == (old self).lines() + layout.step_lines(old step)

  if edit @open_blocks.last() is some(block) {
    block.current.steps.push(step)
  } else {
    @steps.push(step)
  }
}

// What a builder holds so far, for the claims.

spec fn Builder.listed(self) -> [Text] { @roster.mentioned.keys() }

spec fn Builder.kinds(self) -> [BlockKind] { @open_blocks.map(block => block.kind) }

spec fn Builder.is_well_nested(self) -> Bool {
  layout.open_kinds(@lines()) == @kinds() and not layout.has_exit_from_par(@lines())
}

spec fn Builder.lines(self) -> [Line] { layout.lines(@steps) + open_lines(@open_blocks) }

spec fn open_lines(blocks: [OpenBlock]) -> [Line] {
  last = blocks.last() else return []
  branches = last.finished + [last.current]
  open_lines(blocks[..blocks.size - 1])
    + [Line { at: last.at, form: :start(last.kind), text: branches[0].label }]
    + layout.branch_lines(last.kind, branches)
}
