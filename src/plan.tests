// Module 0 is the entry, and each pair is an import, numbered in order.
fn routes_of(module_count: Size, imports: [(ModuleId, ModuleId)]) -> Routes {
  var links = List.filled(module_count, List<Link>())
  for id, (from, to) in imports { links[from].push(Link { to, by: id }) }
  Routes { roots: [0], links }
}

// Modules 1 and 2 share 3, and 4 stands alone.
fn shared_library() -> Routes { routes_of(5, [(0, 1), (0, 2), (0, 4), (1, 3), (2, 3)]) }

test "imports that share a heavy module move together, and it's counted once" {
  plan = Plan(shared_library(), [1, 10, 20, 100, 50], [0, 1, 2])
  expect plan.steps == [
    Step { moves: [0, 1], saved: [1, 2, 3], micros: 130 },
    Step { moves: [2], saved: [4], micros: 50 },
  ]

  expect plan.needs == [[], [0], [1], [0, 1], [2]]
}

test "a light shared module is saved by the step that takes its last route" {
  expect Plan(shared_library(), [1, 10, 200, 2, 50], [0, 1, 2]).steps == [
    Step { moves: [1], saved: [2], micros: 200 },
    Step { moves: [2], saved: [4], micros: 50 },
    Step { moves: [0], saved: [1, 3], micros: 12 },
  ]
}

test "a module with a route that can't move isn't saved" {
  expect Plan(shared_library(), [1, 10, 20, 100, 50], [0]).steps
    == [Step { moves: [0], saved: [1], micros: 10 }]
}

test "an import that saves no time stays" {
  expect Plan(shared_library(), [1, 0, 20, 100, 0], [0, 2]).steps.is_empty()
}

test "a tie goes to the smaller step" {
  plan = Plan(shared_library(), [0, 0, 0, 100, 50], [0, 1, 2])
  expect plan.steps.map(step => step.moves) == [[2], [0, 1]]
}

type Small = Int where 0 <= it < 6
data Drawn { from: Small, to: Small, is_movable: Bool }

// The time that startup takes without some imports, worked out slowly.
fn startup_time(imports: [Drawn], times: [Micros], moved: [ImportId]) -> Int {
  var loaded = Set.of([0])
  for _ in times {
    for id, each in imports {
      if loaded.has(each.from) and not moved.has(id) { loaded.add(each.to) }
    }
  }

  loaded.keys().sum(module => times[module])
}

test "a plan saves all that can be saved, and needs each of its moves" (
  imports: List<Drawn>,
  drawn_times: [u8; 6],
) {
  times = drawn_times.map(time => Micros(time))
  var movable = List<ImportId>()
  for id, each in imports {
    if each.is_movable { movable.push(id) }
  }

  routes = routes_of(6, imports.map(each => (ModuleId(each.from), ModuleId(each.to))))
  var moved = List<ImportId>()
  for step in Plan(routes, times, movable).steps {
    before = startup_time(imports, times, moved)
    moved.extend(step.moves)
    expect step.micros > 0 and step.micros == before - startup_time(imports, times, moved)
  }

  best = startup_time(imports, times, movable)
  expect startup_time(imports, times, moved) == best
  for id in moved {
    expect startup_time(imports, times, moved.filter(other => other != id)) > best
  }
}
