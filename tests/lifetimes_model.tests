// Runs small diagrams one action at a time, in every order and with any number of rounds, and
// expects a warning for exactly what goes wrong in some run.
import sequence
import ./runs { leads_to, lines_with, moves }
import ./scripts { Item, Script }

type Life = unborn | alive | dead

data State { todo: List<Item>, lives: List<Life> }

const cast: List<Text> = ["A", "B"]

fn first_life(script: Script, name: Str) -> Life {
  [create, ..] = lines_with(script, :create, name) else return :alive
  destroys = lines_with(script, :destroy, name).filter(line => line < create)
  if not destroys.is_empty() and leads_to(script, create, destroys) { :alive } else { :unborn }
}

fn faults_in_any_run(script: Script) -> Set<(Int, Text, Life)> {
  var faults = Set<(Int, Text, Life)>()
  var states =
    Set.of([State { todo: script.items, lives: cast.map(name => first_life(script, name)) }])
  var next = 0
  while next < states.size {
    state = copy states.key_at(next)
    next += 1
    for (move, todo) in moves(state.todo) {
      var lives = state.lives
      if move is some(action) {
        for index, name in cast {
          is_receiver = name == action.second and action.act is :call | :reply | :signal
          if name != action.first and not is_receiver { continue }
          if (lives[index] == :alive) == (action.act == :create) {
            faults.add((action.line, name, lives[index]))
          }

          if action.act == :create { lives[index] = :alive }
          if action.act == :destroy { lives[index] = :dead }
        }
      }

      states.add(State { todo, lives })
    }
  }

  faults
}

fn reported(text: Str) -> List<(Int, Text, Life)> {
  sequence.parse(text).warnings.filter_map(warning => match warning.concern {
    :not_created(name) => (warning.at.line, name, Life.unborn)
    :already_exists(name) => (warning.at.line, name, Life.alive)
    :destroyed(name) => (warning.at.line, name, Life.dead)
    else => none
  })
}

fn expect_agreement(script: Script) {
  found = reported(script.text)
  expect (script.text, Set.of(found)) == (script.text, faults_in_any_run(script))
  expect Set.of(found).size == found.size
}

test "the warnings about lifetimes are the faults of the runs, once each" {
  set_time_limit(120s)
  acts: List<scripts.Act> = each(
    [:signal, :signal, :create, :create, :destroy, :activate],
    [:call, :reply, :create, :create, :destroy, :deactivate],
  )

  for seed in 0..3000 { expect_agreement(scripts.draw(seed, 1 + seed % 10, acts)) }
}

test "the warnings about lifetimes are the faults of runs that may leave early" {
  set_time_limit(120s)
  acts: List<scripts.Act> = [:create, :destroy, :signal]
  for seed in 0..3000 {
    expect_agreement(scripts.draw(seed, 1 + seed % 12, acts, scripts.with_exits))
    expect_agreement(scripts.draw_around(:loop, seed, 3 + seed % 10, acts, scripts.with_exits))
  }
}

// A free drawing seldom has several blocks between a destroy and the first create.
test "the warnings about lifetimes are the faults of runs that have few creates" {
  set_time_limit(120s)
  acts: List<scripts.Act> = [:signal, :signal, :destroy, :destroy, :create]
  shape = each(scripts.Shape.alt, scripts.Shape.loop, scripts.Shape.par, scripts.Shape.stop)
  for seed in 0..1500 {
    expect_agreement(scripts.draw_around(shape, seed, 3 + seed % 8, acts, scripts.with_exits))
  }
}
