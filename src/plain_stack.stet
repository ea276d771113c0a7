// One stack of open calls or activations, written out in full for the claims.
import ./tree { Location }

pub spec type Stack = empty | on(Location, Stack)

pub spec fn Stack.size(self) -> Int {
  claim result >= 0

  if self is :on(_, rest) { rest.size() + 1 } else { 0 }
}

pub spec fn Stack.top(self) -> Location? {
  if self is :on(top, _) { top } else { none }
}

pub spec fn Stack.popped(self) -> Stack {
  if self is :on(_, rest) { rest } else { :empty }
}

pub spec fn Stack.has(self, item: Location) -> Bool {
  self is :on(top, rest) and (top == item or rest.has(item))
}

// This stack's items, placed on top of `base`.
pub spec fn Stack.above(self, base: Stack) -> Stack {
  if self is :on(top, rest) { :on(top, rest.above(base)) } else { base }
}

pub spec fn Stack.has_top_since(self, line: Int) -> Bool {
  self is :on(top, _) and top.line >= line
}

// The items on top that are from `line` or later.
pub spec fn Stack.since(self, line: Int) -> Stack {
  if self is :on(top, rest) and top.line >= line { :on(top, rest.since(line)) } else { :empty }
}

// The items that are under those.
pub spec fn Stack.before(self, line: Int) -> Stack {
  if self is :on(top, rest) and top.line >= line { rest.before(line) } else { self }
}
