// Shows that the ways only pair a reply with a call that's in its sight.

part of ways

pub proof fn pairs_are_in_sight(
  steps: [Step],
  found: [Warning],
  channel: Channel,
  at: Location,
  item: Location,
) {
  about is_reported_rightly(steps, found, channel), is_in_sight(steps, channel, at, item)

  require is_reported_rightly(steps, found, channel), not is_tangled(steps, channel)
  require lists(steps, channel, :pair(at, item))

  claim is_in_sight(steps, channel, at, item)

  found_in_sight(steps, channel, :empty, at, item)
}

spec fn leave_open(all: [Way], item: Location) -> Bool {
  any way in all { way.opened.has(item) }
}

spec fn exit_with(all: [Exit], item: Location) -> Bool {
  any exit in all { exit.way.opened.has(item) }
}

proof fn was_opened(steps: [Step], channel: Channel, item: Location) {
  claim if leave_open(through(steps, channel), item)
      or exit_with(exits(steps, channel, :by_break), item) {
    has_act(steps, channel, :opens, item)
  }

  if steps.last() is some(last) {
    was_opened(steps[..steps.size - 1], channel, item)
    was_opened_in_step(last, channel, item)
  }
}

proof fn was_opened_in_step(step: Step, channel: Channel, item: Location) {
  claim if leave_open(through_step(step, channel), item)
      or exit_with(step_exits(step, channel, :by_break), item) {
    step_has_act(step, channel, :opens, item)
  }

  if step is :block(block) { was_opened_in_branches(block.branches, channel, item) }
}

proof fn was_opened_in_branches(branches: [Branch], channel: Channel, item: Location) {
  claim if leave_open(through_one(branches, channel), item)
      or leave_open(through_parts(branches, channel), item)
      or exit_with(branch_exits(branches, channel, :by_break), item) {
    any branch in branches { has_act(branch.steps, channel, :opens, item) }
  }

  if branches.last() is some(last) {
    was_opened_in_branches(branches[..branches.size - 1], channel, item)
    was_opened(last.steps, channel, item)
  }
}

proof fn found_in_sight(
  steps: [Step],
  channel: Channel,
  start: Stack,
  at: Location,
  item: Location,
) {
  require finds(steps, channel, start, :pair(at, item))
  claim has_act(steps, channel, :closes, at)
  claim start.has(item) or is_in_sight(steps, channel, at, item)

  earlier = steps[..steps.size - 1]
  last = steps[steps.size - 1]
  if finds(earlier, channel, start, :pair(at, item)) {
    found_in_sight(earlier, channel, start, at, item)
  } else if through(earlier, channel)
        .first_where(way => step_finds(last, channel, way.end(start), :pair(at, item)))
      is some(way) {
    was_opened(earlier, channel, item)
    found_in_step(last, channel, way.end(start), at, item)
  }
}

proof fn found_in_step(step: Step, channel: Channel, start: Stack, at: Location, item: Location) {
  require step_finds(step, channel, start, :pair(at, item))
  claim step_has_act(step, channel, :closes, at)
  claim start.has(item)
    or (step is :block(block)
      and any branch in block.branches { is_in_sight(branch.steps, channel, at, item) })

  if step is :block(block) {
    if block.kind == :par {
      found_in_parts(block.branches, channel, start, at, item)
    } else if block.branches.find_where(
      branch => finds(branch.steps, channel, start, :pair(at, item))
    ) is some(index) {
      found_in_sight(block.branches[index].steps, channel, start, at, item)
    }
  }
}

proof fn found_in_parts(
  parts: [Branch],
  channel: Channel,
  start: Stack,
  at: Location,
  item: Location,
) {
  require parts_find(parts, channel, start, :pair(at, item))
  claim any part in parts { has_act(part.steps, channel, :closes, at) }
  claim start.has(item) or any part in parts { is_in_sight(part.steps, channel, at, item) }

  earlier = parts[..parts.size - 1]
  last = parts[parts.size - 1]
  if parts_find(earlier, channel, start, :pair(at, item)) {
    found_in_parts(earlier, channel, start, at, item)
  } else if through_parts(earlier, channel)
        .first_where(way => finds(last.steps, channel, way.leftover(start), :pair(at, item)))
      is some(way) {
    found_in_sight(last.steps, channel, way.leftover(start), at, item)
  }
}
