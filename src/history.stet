// Sums up what a stretch of a diagram does to its participants' lives, on every way through it.
// A history doesn't depend on what comes before its stretch, so a loop only has to be read once.
import ./tree { Location }

// What may have happened to a participant since the stretch began.
pub data Past {
  // Which of these may be the last to have happened.
  untouched: Bool = false,
  created: Bool = false,
  destroyed: Bool = false,
  // The line of the topmost destroy that may have happened, whatever came after it.
  top_destroy: Int = below_every_line,
}

const below_every_line = Int.max_value()

pub type Role = takes_part | created | destroyed

// One step's use of one participant, and what may have happened to it by then.
pub data Use { at: Location, participant: Text, role: Role, past: Past }

pub type History {
  // In the order they were written.
  pub readonly uses: List<Use> = [],
  // Each participant's past at the end of the stretch. One that isn't listed is untouched.
  endings: Map<Text, Past> = Map(),
  // The ways that leave the stretch by a break, if it has any. `endings` is for those that don't.
  broken: Breaks? = none,
}
  claim if @broken is some(breaks) { breaks.is_current(@endings) }

data Breaks {
  // Each participant's past when such a way leaves. One that isn't listed is untouched.
  endings: Map<Text, Past>,
  // The participants whose past at the end of the stretch may be news to these. A later break only
  // has to look at them, so its cost doesn't grow with the number of participants.
  changed: Set<Text>,
}

const untouched = Past { untouched: true }

fn past_after(role: Role, at: Location) -> Past {
  match role {
    :takes_part => untouched
    :created => Past { created: true }
    :destroyed => Past { destroyed: true, top_destroy: at.line }
  }
}

fn Past.either(self, other: Past) -> Past {
  Past {
    untouched: @untouched or other.untouched,
    created: @created or other.created,
    destroyed: @destroyed or other.destroyed,
    top_destroy: min(@top_destroy, other.top_destroy),
  }
}

fn Past.then(self, later: Past) -> Past {
  if later.untouched { return @either(Past { ..later, untouched: false }) }
  Past { ..later, top_destroy: min(@top_destroy, later.top_destroy) }
}

// Either may finish last, and the participant is only untouched if both leave it alone.
fn Past.alongside(self, other: Past) -> Past {
  Past { ..@either(other), untouched: @untouched and other.untouched }
}

// The history of no steps.
pub fn History.new() -> History { History {} }

// The history of a single use.
pub fn History.of(at: Location, participant: Str, role: Role) -> History {
  claim every who: Text, before: Bool {
    result.ends(who, before)
      == if who != participant or role == :takes_part { before } else { role == :destroyed }
  }

  claim if role == :takes_part {
    result.involves(participant, at) and result.meets(participant, at, true)
  }

  claim if role == :destroyed { result.destroys(participant) }

  var history = History { uses: [Use { at, participant, role, past: untouched }] }
  if role != :takes_part { history.endings[participant] = past_after(role, at) }
  history
}

pub fn History.ending(self, participant: Str) -> Past { past_in(@endings, participant) }

fn past_in(endings: Map<Text, Past>, participant: Str) -> Past {
  endings.get(participant) else untouched
}

fn either_endings(first: Map<Text, Past>, second: Map<Text, Past>) -> Map<Text, Past> {
  claim every who: Text {
    past_in(result, who) == past_in(first, who).either(past_in(second, who))
  }

  var endings = Map<Text, Past>()
  for name, past in first { endings[name] = past.either(past_in(second, name)) }
  for name, past in second { endings[name] = past_in(first, name).either(past) }

  endings
}

// This stretch runs, and then the later one does.
pub fn History.then(take self, later: History) -> History {
  claim result.includes(old self) and result.includes(later)
  claim every who: Text, before: Bool {
    result.ends(who, before) == later.ends(who, (old self).ends(who, before))
  }

  claim every who: Text, at: Location, before: Bool {
    if (old self).meets(who, at, before) or later.meets(who, at, (old self).ends(who, before)) {
      result.meets(who, at, before)
    }
  }

  claim every who: Text, before: Bool {
    if (old self).breaks(who, before) or later.breaks(who, (old self).ends(who, before)) {
      result.breaks(who, before)
    }
  }

  uses = later.uses.map(use => Use { ..use, past: @ending(use.participant).then(use.past) })
  @uses.append(uses)
  if later.broken is some(breaks) { @broken = breaks_in_turn(@broken.take(), @endings, breaks) }
  spec joined = self
  for name, past in later.endings {
    invariant every who: Text {
      @ending(who)
        == if _rest.has(who) {
          (old self).ending(who)
        } else {
          (old self).ending(who).then(later.ending(who))
        }
    }

    invariant every who: Text, before: Bool { @breaks(who, before) == joined.breaks(who, before) }

    if edit @broken is some(breaks) { breaks.changed.add(name) }
    @endings[name] = @ending(name).then(past)
  }

  self
}

// A way leaves by one of the `earlier` breaks, or gets to `endings` and then leaves by a later one.
fn breaks_in_turn(take earlier: Breaks?, endings: Map<Text, Past>, later: Breaks) -> Breaks {
  proved require if earlier is some(breaks) { breaks.is_current(endings) }
  claim result.is_current(endings)
  claim every who: Text {
    past_in(result.endings, who).includes(past_in(endings, who).then(past_in(later.endings, who)))
      and if old earlier is some(breaks) {
        past_in(result.endings, who).includes(past_in(breaks.endings, who))
      }
  }

  is_first = earlier is none
  var breaks = earlier else Breaks { endings: Map(), changed: Set.of(endings.keys()) }
  var names = replace(edit breaks.changed, Set.of(later.endings.keys()))
  names.add_all(breaks.changed)
  spec start = breaks
  for name in names {
    invariant identical(breaks.changed, start.changed) and every who: Text {
      now = past_in(breaks.endings, who)
      if names.has(who) and not _rest.has(who) {
        now.includes(past_in(endings, who).then(past_in(later.endings, who)))
          and (is_first or now.includes(past_in(start.endings, who)))
      } else {
        now == past_in(start.endings, who)
      }
    }

    past = past_in(endings, name).then(past_in(later.endings, name))
    breaks.endings[name] = if is_first { past } else { past_in(breaks.endings, name).either(past) }
  }

  breaks
}

// Just one of the two stretches runs.
pub fn History.either(self, other: History) -> History {
  claim result.includes(self) and result.includes(other)
  claim every who: Text, before: Bool {
    result.ends(who, before) == (@ends(who, before) or other.ends(who, before))
  }

  claim every who: Text, at: Location, before: Bool {
    if @meets(who, at, before) or other.meets(who, at, before) { result.meets(who, at, before) }
  }

  claim every who: Text, before: Bool {
    if @breaks(who, before) or other.breaks(who, before) { result.breaks(who, before) }
  }

  var history = History {
    uses: @uses + other.uses,
    endings: either_endings(@endings, other.endings),
  }

  if @broken is some(breaks) { history.add_breaks(breaks.endings) }
  if other.broken is some(breaks) { history.add_breaks(breaks.endings) }
  history
}

fn History.add_breaks(edit self, endings: Map<Text, Past>) {
  claim @uses == old @uses and identical(@endings, old @endings)
  claim every who: Text, before: Bool {
    @breaks(who, before)
      == ((old self).breaks(who, before) or past_in(endings, who).leaves_destroyed(before))
  }

  all = if @broken is some(breaks) { either_endings(breaks.endings, endings) } else { copy endings }
  @broken = Breaks { endings: all, changed: Set.of(all.keys() + @endings.keys()) }
}

// The stretch is a break or a stop, so only the way that skips it goes on. The ways that get to its
// end leave by a break, or are over.
pub fn History.as_exit(take self, is_break: Bool) -> History {
  claim result.includes(old self)
  claim every who: Text, before: Bool {
    result.ends(who, before) == before
      and result.breaks(who, before)
        == ((old self).breaks(who, before) or (is_break and (old self).ends(who, before)))
  }

  claim every who: Text, at: Location, before: Bool {
    result.meets(who, at, before) == (old self).meets(who, at, before)
  }

  var history = History { uses: @uses }
  if @broken is some(breaks) { history.add_breaks(breaks.endings) }
  if is_break { history.add_breaks(@endings) }
  history
}

// Both stretches run, with their steps mixed in any order. No way breaks out of either.
pub fn History.alongside(take self, other: History) -> History {
  claim result.includes(old self) and result.includes(other)
  claim every who: Text, before: Bool {
    result.ends(who, before)
      == ((old self).ends(who, false)
        or other.ends(who, false)
        or (before and (old self).ends(who, true) and other.ends(who, true)))
  }

  claim every who: Text, at: Location, before: Bool {
    if (old self).meets(who, at, before)
        or other.meets(who, at, before)
        or ((old self).involves(who, at) and other.destroys(who))
        or (other.involves(who, at) and (old self).destroys(who)) {
      result.meets(who, at, before)
    }
  }

  uses = raced_by(@uses, other.uses) + raced_by(other.uses, @uses)
  @broken = none
  for name, past in other.endings {
    invariant @broken is none and every who: Text {
      @ending(who)
        == if _rest.has(who) {
          (old self).ending(who)
        } else {
          (old self).ending(who).alongside(other.ending(who))
        }
    }

    @endings[name] = @ending(name).alongside(past)
  }

  History { uses, endings: @endings }
}

// Any of the rivals may come just before any of the uses.
fn raced_by(uses: [Use], rivals: [Use]) -> List<Use> {
  claim result.size == uses.size
  claim every index, use in uses {
    result[index] == (Use { ..use, past: result[index].past })
      and result[index].past.untouched == use.past.untouched
      and result[index].past.destroyed
        == (use.past.destroyed or any rival in rivals {
          rival.participant == use.participant and rival.role == :destroyed
        })
  }

  var raced = Map<Text, Past>()
  for index, rival in rivals {
    invariant every who: Text {
      past = raced.get(who) else Past {}
      not past.untouched
        and past.destroyed
          == any done in rivals[..index] { done.participant == who and done.role == :destroyed }
    }

    if rival.role == :takes_part { continue }
    edit past = raced.get_or_insert(rival.participant, Past {})
    past = past.either(past_after(rival.role, rival.at))
  }

  uses.map(use => Use { ..use, past: use.past.either(raced.get(use.participant) else Past {}) })
}

// The stretch runs once or more, until a round ends or breaks. Only the last round that touched a
// participant matters, so a second round can start in every state that a later one can.
pub fn History.repeated(self) -> History {
  claim result.includes(self)
  claim every who: Text, before: Bool {
    result.ends(who, before) == (@ends(who, before) or @breaks(who, before))
  }

  claim every who: Text, at: Location, before: Bool {
    if @meets(who, at, before or @ends(who, before)) { result.meets(who, at, before) }
  }

  uses = @uses.map(use => {
    Use { ..use, past: use.past.either(@ending(use.participant).then(use.past)) }
  })

  some(breaks) = @broken else return History { uses, endings: @endings }
  History { uses, endings: either_endings(@endings, breaks.endings) }
}

// What a history says about the questions in destruction.stet, which have the same names.

pub spec fn History.ends(self, who: Text, before: Bool) -> Bool {
  @ending(who).leaves_destroyed(before)
}

pub spec fn History.breaks(self, who: Text, before: Bool) -> Bool {
  @broken is some(breaks) and past_in(breaks.endings, who).leaves_destroyed(before)
}

pub spec fn History.meets(self, who: Text, at: Location, before: Bool) -> Bool {
  any use in @uses { use.is_of(who, at) and use.past.leaves_destroyed(before) }
}

pub spec fn History.involves(self, who: Text, at: Location) -> Bool {
  any use in @uses { use.is_of(who, at) }
}

pub spec fn History.destroys(self, who: Text) -> Bool {
  any use in @uses { use.participant == who and use.role == :destroyed }
}

pub spec fn History.includes(self, part: History) -> Bool {
  (every who: Text, at: Location {
    if part.involves(who, at) { @involves(who, at) }
  })
    and every who: Text {
      if part.destroys(who) { @destroys(who) }
    }
}

spec fn Use.is_of(self, who: Text, at: Location) -> Bool {
  @participant == who and @at == at and @role == :takes_part
}

spec fn Past.leaves_destroyed(self, before: Bool) -> Bool { @destroyed or (before and @untouched) }

spec fn Past.includes(self, other: Past) -> Bool { @either(other) == self }

// Whether a break that came next would add nothing for the participants that haven't changed.
spec fn Breaks.is_current(self, endings: Map<Text, Past>) -> Bool {
  every who: Text {
    @changed.has(who) or past_in(@endings, who).includes(past_in(endings, who))
  }
}
