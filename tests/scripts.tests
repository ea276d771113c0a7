// Small random diagrams for the models to run. Nothing here uses the package.
import random

pub type Act = call | reply | signal | activate | deactivate | create | destroy
pub type Shape = alt | opt | loop | par | break | stop

// An event only uses `first`, and a message goes from `first` to `second`.
pub data Action { line: Int, act: Act, first: Text, second: Text }
pub data Group { line: Int, end: Int, shape: Shape, branches: List<List<Item>> }
pub type Item = action(Action) | group(Group)

pub data Script { items: List<Item>, text: Text }

pub const without_exits: List<Shape> = [:alt, :opt, :loop, :par]
pub const with_exits: List<Shape> = [:alt, :opt, :loop, :loop, :par, :break, :break, :stop]

type Writer {
  rng: random.Rng,
  shapes: List<Shape>,
  // The blocks that are being written, outermost first.
  around: List<Shape> = [],
  lines: List<Text> = [],
}

// Draws a script with about `size` actions and blocks, which are picked from `acts` and `shapes`.
pub fn draw(seed: Int, size: Int, acts: [Act], shapes: [Shape] = without_exits) -> Script {
  var writer = Writer { rng: random.new(seed), shapes }
  items = writer.items(size, inner => inner.action(acts))
  writer.script(items)
}

// Draws a block with about `size` actions and blocks in it, between some actions of the first kind
// in `acts` and some of any kind.
pub fn draw_around(shape: Shape, seed: Int, size: Int, acts: [Act], shapes: [Shape]) -> Script {
  var writer = Writer { rng: random.new(seed), shapes }, items = List<Item>()
  for _ in 0..2 { items.push(:action(writer.action(acts[..1]))) }
  items.push(:group(writer.group(shape, size, inner => inner.action(acts))))
  for _ in 0..3 { items.push(:action(writer.action(acts))) }
  writer.script(items)
}

// Draws calls and destroys, and a reply or a create somewhere below each. Far more of these scripts
// have nothing wrong in them than of those that are drawn freely.
pub fn draw_settled(seed: Int, size: Int) -> Script {
  var writer = Writer { rng: random.new(seed), shapes: with_exits }, unsettled = List<Action>()
  var items = writer.items(size, inner => {
    if inner.rng.below(2) == 0 and unsettled.pop() is some(latest) { return inner.settle(latest) }
    action = inner.action([:call, :destroy])
    unsettled.push(action)
    action
  })

  for action in reverse unsettled { items.push(:action(writer.settle(action))) }
  writer.script(items)
}

pub fn actions_in(items: [Item]) -> List<Action> {
  items.flat_map(item => match item {
    :action(action) => List.filled(1, action)
    :group(group) => group.branches.flat_map(branch => actions_in(branch))
  })
}

pub fn groups_in(items: [Item]) -> List<Group> {
  items.flat_map(item => {
    :group(group) = item else return List<Group>()
    List.filled(1, group) + group.branches.flat_map(branch => groups_in(branch))
  })
}

fn Writer.script(self, take items: List<Item>) -> Script {
  Script { items, text: @lines.join("\n") }
}

// Lays out the blocks, and leaves each action to `write_action`.
fn Writer.items(edit self, size: Int, write_action: fn(edit Writer) -> Action) -> List<Item> {
  var items = List<Item>(), left = size
  while left > 0 {
    if @rng.below(3) == 0 {
      inner = @rng.below(left)
      shapes = @shapes.filter(shape => @allows(shape))
      items.push(:group(@group(shapes[@rng.below(shapes.size)], inner, write_action)))
      left -= inner
    } else {
      items.push(:action(write_action(edit self)))
    }

    left -= 1
  }

  items
}

// A block that would leave a par is refused.
fn Writer.allows(self, shape: Shape) -> Bool {
  par = @around.find_last_where(each => each == :par) else return true
  shape != :stop and (shape != :break or @around[par..].has(:loop))
}

fn Writer.group(
  edit self,
  shape: Shape,
  size: Int,
  write_action: fn(edit Writer) -> Action,
) -> Group {
  @around.push(shape)
  @lines.push(shape.name)
  var group = Group { line: @lines.size, end: 0, shape, branches: [] }, left = size
  if shape is :alt | :par {
    for _ in 0..[0, 1, 1, 1, 2][@rng.below(5)] {
      share = @rng.below(left + 1)
      group.branches.push(@items(share, write_action))
      @lines.push(if shape == :alt { "else" } else { "and" })
      left -= share
    }
  }

  group.branches.push(@items(left, write_action))
  @lines.push("end")
  group.end = @lines.size
  _ = @around.pop()
  group
}

// Most calls go from A to B, and most events happen to B, so that they often meet.
fn Writer.action(edit self, acts: [Act]) -> Action {
  act = acts[@rng.below(acts.size)]
  (minor, major) = [("A", "B"), ("A", "B"), ("A", "B"), ("B", "A"), ("B", "B")][@rng.below(5)]
  (first, second) = if act is :call | :signal { (minor, major) } else { (major, minor) }
  @write(act, first, second)
}

// Writes the reply to a call, or the create that follows a destroy.
fn Writer.settle(edit self, action: Action) -> Action {
  Action { act, first, second, .. } = action
  if act == :call { @write(:reply, second, first) } else { @write(:create, first, second) }
}

fn Writer.write(edit self, act: Act, first: Str, second: Str) -> Action {
  @lines.push(match act {
    :call => "{first} -> {second}"
    :reply => "{first} --> {second}"
    :signal => "{first} ->> {second}"
    else => "{act.name} {first}"
  })

  Action { line: @lines.size, act, first, second }
}

// Bits of text that often mean something to the parser, to be joined in any order.
pub const pieces: List<Text> = [
  "\n",
  "\n",
  "\n",
  "\r",
  " ",
  "A",
  "é",
  "-",
  "\"",
  ":",
  ",",
  "#",
  " -> ",
  " --> ",
  "<-",
  "\nA -> B",
  "\nalt ",
  "\nelse",
  "\nloop",
  "\npar",
  "\nbreak",
  "\nstop ",
  "\nand",
  "\nend",
  "\nnote over ",
  "\nparticipant ",
  " as ",
  "\ndestroy ",
  "\ndeactivate ",
  "\nautonumber ",
  "0",
  "1",
  "\u{feff}",
  "\u{2028}",
]
