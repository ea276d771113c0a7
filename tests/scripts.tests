// Small random diagrams for the models to run. Nothing here uses the package.
import random

pub type Act = call | reply | signal | activate | deactivate | create | destroy
pub type Shape = alt | opt | loop | par | break | stop

// An event only uses `first`, and a message goes from `first` to `second`.
pub data Action { line: Int, act: Act, first: Text, second: Text }
pub data Group { line: Int, end: Int, shape: Shape, branches: List<List<Item>> }
pub type Item = action(Action) | group(Group)

pub data Script { items: List<Item>, text: Text, actions: List<Action> }

pub const without_exits: List<Shape> = [:alt, :opt, :loop, :par]
pub const with_exits: List<Shape> = [:alt, :opt, :loop, :loop, :par, :break, :break, :stop]

type Writer {
  rng: random.Rng,
  acts: List<Act>,
  shapes: List<Shape>,
  // The blocks that are being written, outermost first.
  around: List<Shape> = [],
  lines: List<Text> = [],
  actions: List<Action> = [],
  // The calls and destroys that still need a reply or a create, if the script is to have those.
  unsettled: List<Action>? = none,
}

// Draws a script with about `size` actions and blocks, which are picked from `acts` and `shapes`.
pub fn draw(seed: Int, size: Int, acts: [Act], shapes: [Shape] = without_exits) -> Script {
  var writer = Writer { rng: random.new(seed), acts, shapes }
  items = writer.items(size)
  Script { items, text: writer.lines.join("\n"), actions: writer.actions }
}

// Draws a block with about `size` actions and blocks in it, between some actions of the first kind
// in `acts` and some of any kind.
pub fn draw_around(shape: Shape, seed: Int, size: Int, acts: [Act], shapes: [Shape]) -> Script {
  var writer = Writer { rng: random.new(seed), acts, shapes }, items = List<Item>()
  for _ in 0..2 { items.push(:action(writer.action(acts[..1]))) }
  items.push(:group(writer.group(shape, size)))
  for _ in 0..3 { items.push(:action(writer.action(acts))) }
  Script { items, text: writer.lines.join("\n"), actions: writer.actions }
}

// Draws calls and destroys, and a reply or a create somewhere below each. Far more of these scripts
// have nothing wrong in them than of those that are drawn freely.
pub fn draw_settled(seed: Int, size: Int) -> Script {
  acts: List<Act> = [:call, :destroy]
  var writer = Writer { rng: random.new(seed), acts, shapes: with_exits, unsettled: some([]) }
  var items = writer.items(size)
  while writer.settle() is some(action) { items.push(:action(action)) }
  Script { items, text: writer.lines.join("\n"), actions: writer.actions }
}

pub fn actions_in(items: [Item]) -> List<Action> {
  items.flat_map(item => match item {
    :action(action) => List.filled(1, action)
    :group(group) => group.branches.flat_map(branch => actions_in(branch))
  })
}

pub fn groups_in(items: [Item]) -> List<Group> {
  items.flat_map(item => {
    :group(group) = item else return List<Group>()
    List.filled(1, group) + group.branches.flat_map(branch => groups_in(branch))
  })
}

fn Writer.items(edit self, size: Int) -> List<Item> {
  var items = List<Item>(), left = size
  while left > 0 {
    if @rng.below(3) == 0 {
      inner = @rng.below(left)
      shapes = @shapes.filter(shape => @allows(shape))
      items.push(:group(@group(shapes[@rng.below(shapes.size)], inner)))
      left -= inner
    } else {
      items.push(:action(@action(copy @acts)))
    }

    left -= 1
  }

  items
}

// A block that would leave a par is refused.
fn Writer.allows(self, shape: Shape) -> Bool {
  par = @around.find_last_where(each => each == :par) else return true
  shape != :stop and (shape != :break or @around[par..].has(:loop))
}

fn Writer.group(edit self, shape: Shape, size: Int) -> Group {
  @around.push(shape)
  @lines.push(shape.name)
  var group = Group { line: @lines.size, end: 0, shape, branches: [] }, left = size
  if shape is :alt | :par {
    for _ in 0..[0, 1, 1, 1, 2][@rng.below(5)] {
      share = @rng.below(left + 1)
      group.branches.push(@items(share))
      @lines.push(if shape == :alt { "else" } else { "and" })
      left -= share
    }
  }

  group.branches.push(@items(left))
  @lines.push("end")
  group.end = @lines.size
  _ = @around.pop()
  group
}

// Most calls go from A to B, and most events happen to B, so that they often meet.
fn Writer.action(edit self, acts: [Act]) -> Action {
  if @unsettled is not none and @rng.below(2) == 0 and @settle() is some(action) { return action }
  act = acts[@rng.below(acts.size)]
  (minor, major) = [("A", "B"), ("A", "B"), ("A", "B"), ("B", "A"), ("B", "B")][@rng.below(5)]
  (first, second) = if act is :call | :signal { (minor, major) } else { (major, minor) }
  action = @write(act, first, second)
  if edit @unsettled is some(unsettled) { unsettled.push(action) }
  action
}

fn Writer.settle(edit self) -> Action? {
  edit unsettled = @unsettled else return none
  Action { act, first, second, .. } = try unsettled.pop()
  if act == :call { @write(:reply, second, first) } else { @write(:create, first, second) }
}

fn Writer.write(edit self, act: Act, first: Str, second: Str) -> Action {
  @lines.push(match act {
    :call => "{first} -> {second}"
    :reply => "{first} --> {second}"
    :signal => "{first} ->> {second}"
    else => "{act.name} {first}"
  })

  action = Action { line: @lines.size, act, first, second }
  @actions.push(action)
  action
}
