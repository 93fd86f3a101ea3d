// Module 0 is the entry, and each pair is an import, numbered in order.
fn routes_of(module_count: Size, imports: [(ModuleId, ModuleId)]) -> Routes {
  var links = List.filled(module_count, List<Link>())
  for id, (from, to) in imports { links[from].push(Link { to, by: id }) }
  Routes { roots: [0], links }
}

// Modules 1 and 2 share 3, and 4 stands alone.
fn shared_library() -> Routes { routes_of(5, [(0, 1), (0, 2), (0, 4), (1, 3), (2, 3)]) }

test "imports that share a heavy module move together, and it's counted once" {
  plan = Plan(shared_library(), [1, 10, 20, 100, 50], [0, 1, 2])
  expect plan.steps == [
    Step { moves: [0, 1], saved: [1, 2, 3], micros: 130 },
    Step { moves: [2], saved: [4], micros: 50 },
  ]

  expect plan.needs == [[], [0], [1], [0, 1], [2]]
}

test "a light shared module is saved by the step that takes its last route" {
  expect Plan(shared_library(), [1, 10, 200, 2, 50], [0, 1, 2]).steps == [
    Step { moves: [1], saved: [2], micros: 200 },
    Step { moves: [2], saved: [4], micros: 50 },
    Step { moves: [0], saved: [1, 3], micros: 12 },
  ]
}

test "a module with a route that can't move isn't saved" {
  expect Plan(shared_library(), [1, 10, 20, 100, 50], [0]).steps
    == [Step { moves: [0], saved: [1], micros: 10 }]
}

test "an import that saves no time stays" {
  expect Plan(shared_library(), [1, 0, 20, 100, 0], [0, 2]).steps.is_empty()
}

test "a tie goes to the smaller step" {
  plan = Plan(shared_library(), [0, 0, 0, 100, 50], [0, 1, 2])
  expect plan.steps.map(step => step.moves) == [[2], [0, 1]]
}

// Import n loads module n + 1, which takes `own[n]`. Each of the other modules takes some time, and
// is shared by some imports. This gives each step's moves and saving.
fn steps_with(min_saving: Micros, own: [Micros], shared: [(Micros, List<ImportId>)]) -> Text {
  movable = List.filled_by(own.size, id => ImportId(id))
  var imports = movable.map(id => (ModuleId(0), ModuleId(id + 1))), times: List<Micros> = [0]
  times.extend(own)
  for (micros, users) in shared {
    for id in users { imports.push((id + 1, times.size)) }
    times.push(micros)
  }

  plan = Plan(routes_of(times.size, imports), times, movable, min_saving)
  plan.steps.map(step => "{step.moves} {step.micros}").join(", ")
}

test "a step stays if the whole of it saves the minimum, wherever it's ranked" {
  expect steps_with(0, [40, 5, 2, 90], [(60, [1, 2])]) == "[3] 90, [0] 40, [1, 2] 67"
  expect steps_with(67, [40, 5, 2, 90], [(60, [1, 2])]) == "[3] 90, [1, 2] 67"
  expect steps_with(68, [40, 5, 2, 90], [(60, [1, 2])]) == "[3] 90"
}

test "small steps aren't added together to reach the minimum" {
  expect steps_with(0, [40, 10], [(25, [0, 1])]) == "[0] 40, [1] 35"
  expect steps_with(50, [40, 10], [(25, [0, 1])]) == ""
}

test "a step doesn't count what a left-out import still loads" {
  expect steps_with(0, [40, 0, 0], [(60, [1, 2]), (9, [0, 1, 2])]) == "[0] 40, [1, 2] 69"
  expect steps_with(50, [40, 0, 0], [(60, [1, 2]), (9, [0, 1, 2])]) == "[1, 2] 60"
}

test "a step doesn't move an import that only a lost saving needed" {
  shared: List<(Micros, List<ImportId>)> = [(50, [1, 2, 3, 4]), (15, [0, 1, 2, 3, 4, 5])]
  expect steps_with(0, [20, 0, 0, 0, 0, 0], shared) == "[0] 20, [1, 2, 3, 4, 5] 65"
  expect steps_with(50, [20, 0, 0, 0, 0, 0], shared) == "[1, 2, 3, 4] 50"
}

test "a small step joins the first later one that needs it" {
  shared: List<(Micros, List<ImportId>)> = [(76, [1, 2]), (70, [0, 3, 4]), (60, [0, 5, 6])]
  own: List<Micros> = [40, 0, 0, 0, 0, 0, 0]
  expect steps_with(0, own, shared) == "[0] 40, [1, 2] 76, [3, 4] 70, [5, 6] 60"
  expect steps_with(50, own, shared) == "[1, 2] 76, [0, 3, 4] 110, [5, 6] 60"
}

test "a small step joins one that would fall below the minimum, or lose enough, without it" {
  expect steps_with(50, [40, 0, 0], [(49, [1, 2]), (1, [0, 1, 2])]) == "[0, 1, 2] 90"
  expect steps_with(50, [40, 0, 0], [(60, [1, 2]), (10, [0, 1, 2])]) == "[0, 1, 2] 110"
}

test "a small step is left out once the saving that needed it is lost" {
  shared: List<(Micros, List<ImportId>)> = [
    (40, [1, 2]),
    (50, [3, 4, 5, 6]),
    (15, [0, 1, 3, 4, 5, 6]),
  ]
  own: List<Micros> = [30, 0, 0, 0, 0, 0, 0]
  expect steps_with(0, own, shared) == "[0] 30, [1, 2] 40, [3, 4, 5, 6] 65"
  expect steps_with(50, own, shared) == "[3, 4, 5, 6] 50"
}

type Small = Int where 0 <= it < 6
data Drawn { from: Small, to: Small, is_movable: Bool }

// The time that startup takes without some imports, worked out slowly.
fn startup_time(imports: [Drawn], times: [Micros], moved: [ImportId]) -> Int {
  var loaded = Set.of([0])
  for _ in times {
    for id, each in imports {
      if loaded.has(each.from) and not moved.has(id) { loaded.add(each.to) }
    }
  }

  loaded.keys().sum(module => times[module])
}

test "a plan saves all that can be saved, and needs each of its moves" (
  imports: List<Drawn>,
  drawn_times: [u8; 6],
) {
  times = drawn_times.map(time => Micros(time))
  var movable = List<ImportId>()
  for id, each in imports {
    if each.is_movable { movable.push(id) }
  }

  routes = routes_of(6, imports.map(each => (ModuleId(each.from), ModuleId(each.to))))
  var moved = List<ImportId>()
  for step in Plan(routes, times, movable).steps {
    before = startup_time(imports, times, moved)
    moved.extend(step.moves)
    expect step.micros > 0 and step.micros == before - startup_time(imports, times, moved)
  }

  best = startup_time(imports, times, movable)
  expect Plan(routes, times, movable).untrimmed
    == Totals { moves: moved.size, micros: startup_time(imports, times, []) - best }
  expect startup_time(imports, times, moved) == best
  for id in moved {
    expect startup_time(imports, times, moved.filter(other => other != id)) > best
  }
}

// Few of the drawn graphs above have steps that count on each other, so these share more.
data Shared { micros: u8, users: [Small; 4] }

test "a minimum leaves out only small steps, and every saving is real" (
  own: [u8; 6],
  shared: [Shared; 5],
) {
  var imports = List.filled_by(6, id => (ModuleId(0), ModuleId(id + 1)))
  var times: List<Micros> = [0] + own.map(micros => Micros(micros / 4))
  for each in shared {
    for id in each.users { imports.push((id + 1, times.size)) }
    times.push(each.micros)
  }

  routes = routes_of(times.size, imports)
  movable: List<ImportId> = [0, 1, 2, 3, 4, 5]
  full = Plan(routes, times, movable)
  for minimum in full.steps.flat_map(step => [step.micros, step.micros + 1]) {
    plan = Plan(routes, times, movable, minimum)
    expect plan.untrimmed == Totals { moves: full.moved.size, micros: full.saved_micros() }
    steps = plan.steps
    large = full.steps.filter(step => step.micros >= minimum)
    expect steps.size == large.size

    var moved = List<ImportId>()
    for at, step in steps {
      expect step.moves.any(id => large[at].moves.has(id))
      before = saving_of(own, shared, moved)
      moved.extend(step.moves)
      expect step.micros >= minimum and step.micros == saving_of(own, shared, moved) - before
    }

    // Each move saves something, and no import that stays would save the minimum.
    saved = saving_of(own, shared, moved)
    for id in movable {
      if moved.has(id) {
        expect saving_of(own, shared, moved.filter(other => other != id)) < saved
      } else {
        expect saving_of(own, shared, moved + [id]) - saved < minimum
      }
    }
  }
}

fn saving_of(own: [u8], shared: [Shared], moved: [ImportId]) -> Int {
  moved.sum(id => Int(own[id] / 4))
    + shared.sum(each => if each.users.all(id => moved.has(id)) { Int(each.micros) } else { 0 })
}
