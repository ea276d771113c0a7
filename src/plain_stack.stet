// One stack of open calls or activations, written out in full for the claims.
import ./tree { Location }

pub spec type Stack = empty | on(Location, Stack)

pub spec fn Stack.size(self) -> Int {
  claim result >= 0

  if self is :on(_, rest) { rest.size() + 1 } else { 0 }
}

pub spec fn Stack.top(self) -> Location? {
  if self is :on(top, _) { top } else { none }
}

pub spec fn Stack.popped(self) -> Stack {
  if self is :on(_, rest) { rest } else { :empty }
}

pub spec fn Stack.has(self, item: Location) -> Bool {
  self is :on(top, rest) and (top == item or rest.has(item))
}

// Pops up to `count` items.
pub spec fn Stack.without(self, count: Int) -> Stack {
  claim if count >= 0 { result.size() == max(@size() - count, 0) }
  claim every item: Location {
    if result.has(item) { @has(item) }
  }

  if count > 0 and self is :on(_, rest) { rest.without(count - 1) } else { self }
}

pub spec fn Stack.is_older_than(self, line: Int) -> Bool {
  every item: Location {
    if @has(item) { item.line < line }
  }
}

// This stack's items, placed on top of `base`.
pub spec fn Stack.above(self, base: Stack) -> Stack {
  claim result.size() == @size() + base.size()
  claim every item: Location { result.has(item) == (@has(item) or base.has(item)) }
  claim if base == :empty { result == self }

  if self is :on(top, rest) { :on(top, rest.above(base)) } else { base }
}

pub spec fn Stack.has_top_since(self, line: Int) -> Bool {
  self is :on(top, _) and top.line >= line
}

// The items on top that are from `line` or later.
pub spec fn Stack.since(self, line: Int) -> Stack {
  if self is :on(top, rest) and top.line >= line { :on(top, rest.since(line)) } else { :empty }
}

// The items that are under those.
pub spec fn Stack.before(self, line: Int) -> Stack {
  if self is :on(top, rest) and top.line >= line { rest.before(line) } else { self }
}

pub proof fn above_twice(top: Stack, middle: Stack, base: Stack) {
  claim top.above(middle).above(base) == top.above(middle.above(base))
}

pub proof fn without_twice(stack: Stack, first: Int, second: Int) {
  require first >= 0, second >= 0
  claim stack.without(first).without(second) == stack.without(first + second)

  if first > 0 and stack is :on(_, rest) { without_twice(rest, first - 1, second) }
}

pub proof fn without_above(top: Stack, base: Stack, count: Int) {
  require count >= 0
  claim top.above(base).without(count)
    == top.without(count).above(base.without(max(count - top.size(), 0)))

  if count > 0 and top is :on(_, rest) { without_above(rest, base, count - 1) }
}

pub proof fn splits_at(top: Stack, base: Stack, line: Int) {
  require base.is_older_than(line),
    every item: Location {
      if top.has(item) { item.line >= line }
    }

  claim top.above(base).since(line) == top and top.above(base).before(line) == base

  if top is :on(item, rest) { splits_at(rest, base, line) }
}
