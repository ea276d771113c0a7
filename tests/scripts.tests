// Small random diagrams for the models to run. Nothing here uses the package.
import random

pub type Act = call | reply | signal | activate | deactivate | create | destroy
pub type Shape = alt | opt | loop | par

// An event only uses `first`, and a message goes from `first` to `second`.
pub data Action { line: Int, act: Act, first: Text, second: Text }
pub data Group { line: Int, shape: Shape, branches: List<List<Item>> }
pub type Item = action(Action) | group(Group)

pub data Script { items: List<Item>, text: Text, actions: List<Action> }

type Writer { rng: random.Rng, acts: List<Act>, lines: List<Text> = [], actions: List<Action> = [] }

// Draws a script with about `size` actions and blocks. Its actions are picked from `acts`.
pub fn draw(seed: Int, size: Int, acts: [Act]) -> Script {
  var writer = Writer { rng: random.new(seed), acts }
  items = writer.items(size)
  Script { items, text: writer.lines.join("\n"), actions: writer.actions }
}

fn Writer.items(edit self, size: Int) -> List<Item> {
  var items = List<Item>(), left = size
  while left > 0 {
    if @rng.below(3) == 0 {
      inner = @rng.below(left)
      items.push(:group(@group(inner)))
      left -= inner
    } else {
      items.push(:action(@action()))
    }

    left -= 1
  }

  items
}

fn Writer.group(edit self, size: Int) -> Group {
  shape = Shape.all[@rng.below(4)]
  @lines.push(shape.name)
  var group = Group { line: @lines.size, shape, branches: [] }, left = size
  if shape is :alt | :par {
    for _ in 0..[0, 1, 1, 1, 2][@rng.below(5)] {
      share = @rng.below(left + 1)
      group.branches.push(@items(share))
      @lines.push(if shape == :alt { "else" } else { "and" })
      left -= share
    }
  }

  group.branches.push(@items(left))
  @lines.push("end")
  group
}

// Most calls go from A to B, and most events happen to B, so that they often meet.
fn Writer.action(edit self) -> Action {
  act = @acts[@rng.below(@acts.size)]
  (minor, major) = [("A", "B"), ("A", "B"), ("A", "B"), ("B", "A"), ("B", "B")][@rng.below(5)]
  (first, second) = if act is :call | :signal { (minor, major) } else { (major, minor) }
  @lines.push(match act {
    :call => "{first} -> {second}"
    :reply => "{first} --> {second}"
    :signal => "{first} ->> {second}"
    else => "{act.name} {first}"
  })

  action = Action { line: @lines.size, act, first, second }
  @actions.push(action)
  action
}
