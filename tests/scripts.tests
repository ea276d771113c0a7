// Small random diagrams for the models to run. Nothing here uses the package.
import random

pub type Act = call | reply | signal | activate | deactivate | create | destroy
pub type Shape = alt | opt | loop | par | break | stop

// An event only uses `first`, and a message goes from `first` to `second`.
pub data Action { line: Int, act: Act, first: Text, second: Text }
pub data Group { line: Int, end: Int, shape: Shape, branches: List<List<Item>> }
pub type Item = action(Action) | group(Group)

pub data Script { items: List<Item>, text: Text, actions: List<Action> }

pub const without_exits: List<Shape> = [:alt, :opt, :loop, :par]
pub const with_exits: List<Shape> = [:alt, :opt, :loop, :loop, :par, :break, :break, :stop]

type Writer {
  rng: random.Rng,
  acts: List<Act>,
  shapes: List<Shape>,
  // The blocks that are being written, outermost first.
  around: List<Shape> = [],
  lines: List<Text> = [],
  actions: List<Action> = [],
}

// Draws a script with about `size` actions and blocks, which are picked from `acts` and `shapes`.
pub fn draw(seed: Int, size: Int, acts: [Act], shapes: [Shape] = without_exits) -> Script {
  var writer = Writer { rng: random.new(seed), acts, shapes }
  items = writer.items(size)
  Script { items, text: writer.lines.join("\n"), actions: writer.actions }
}

// Draws a block with about `size` actions and blocks in it, between some actions of the first kind
// in `acts` and some of any kind.
pub fn draw_around(shape: Shape, seed: Int, size: Int, acts: [Act], shapes: [Shape]) -> Script {
  var writer = Writer { rng: random.new(seed), acts, shapes }, items = List<Item>()
  for _ in 0..2 { items.push(:action(writer.action(acts[..1]))) }
  items.push(:group(writer.group(shape, size)))
  for _ in 0..3 { items.push(:action(writer.action(acts))) }
  Script { items, text: writer.lines.join("\n"), actions: writer.actions }
}

pub fn actions_in(items: [Item]) -> List<Action> {
  items.flat_map(item => match item {
    :action(action) => List.filled(1, action)
    :group(group) => group.branches.flat_map(branch => actions_in(branch))
  })
}

pub fn groups_in(items: [Item]) -> List<Group> {
  items.flat_map(item => {
    :group(group) = item else return List<Group>()
    List.filled(1, group) + group.branches.flat_map(branch => groups_in(branch))
  })
}

fn Writer.items(edit self, size: Int) -> List<Item> {
  var items = List<Item>(), left = size
  while left > 0 {
    if @rng.below(3) == 0 {
      inner = @rng.below(left)
      shapes = @shapes.filter(shape => @allows(shape))
      items.push(:group(@group(shapes[@rng.below(shapes.size)], inner)))
      left -= inner
    } else {
      items.push(:action(@action(copy @acts)))
    }

    left -= 1
  }

  items
}

// A block that would leave a par is refused.
fn Writer.allows(self, shape: Shape) -> Bool {
  par = @around.find_last_where(each => each == :par) else return true
  shape != :stop and (shape != :break or @around[par..].has(:loop))
}

fn Writer.group(edit self, shape: Shape, size: Int) -> Group {
  @around.push(shape)
  @lines.push(shape.name)
  var group = Group { line: @lines.size, end: 0, shape, branches: [] }, left = size
  if shape is :alt | :par {
    for _ in 0..[0, 1, 1, 1, 2][@rng.below(5)] {
      share = @rng.below(left + 1)
      group.branches.push(@items(share))
      @lines.push(if shape == :alt { "else" } else { "and" })
      left -= share
    }
  }

  group.branches.push(@items(left))
  @lines.push("end")
  group.end = @lines.size
  _ = @around.pop()
  group
}

// Most calls go from A to B, and most events happen to B, so that they often meet.
fn Writer.action(edit self, acts: [Act]) -> Action {
  act = acts[@rng.below(acts.size)]
  (minor, major) = [("A", "B"), ("A", "B"), ("A", "B"), ("B", "A"), ("B", "B")][@rng.below(5)]
  (first, second) = if act is :call | :signal { (minor, major) } else { (major, minor) }
  @lines.push(match act {
    :call => "{first} -> {second}"
    :reply => "{first} --> {second}"
    :signal => "{first} ->> {second}"
    else => "{act.name} {first}"
  })

  action = Action { line: @lines.size, act, first, second }
  @actions.push(action)
  action
}
