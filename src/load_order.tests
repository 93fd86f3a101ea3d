type Small = Int where 0 <= it < 6
type Condition = unconditional | taken | skipped
data Drawn { from: Small, to: Small, condition: Condition, would_move: Bool }

fn routes_of(imports: [Drawn]) -> Routes {
  var links = List.filled(6, List<Link>())
  for id, each in imports {
    links[each.from].push(Link {
      to: each.to,
      by: id,
      is_certain: each.condition is :unconditional,
    })
  }

  Routes { roots: [0], links }
}

fn held(first: Condition) -> List<ImportId> {
  plain = Drawn { from: 0, to: 1, condition: :unconditional, would_move: true }
  imports = [Drawn { ..plain, to: 2, condition: first }, plain, Drawn { ..plain, from: 1, to: 2 }]
  first_routes(routes_of(imports), [2]).keys()
}

test "a later route to an anchor may move, unless the earlier one is conditional" {
  expect held(:unconditional) == [0]
  expect held(:taken) == [0, 1, 2]
}

// Loads a module as Python would, and logs when each begins and ends.
fn load(module: Int, imports: [Drawn], edit log: List<Int>) {
  if log.has(module) { return }
  log.push(module)
  for each in imports {
    if each.from == module and each.condition is not :skipped { load(each.to, imports, edit log) }
  }

  log.push(module)
}

fn anchor_log(imports: [Drawn], anchors: [ModuleId]) -> List<Int> {
  var log = List<Int>()
  load(0, imports, edit log)
  log.filter(module => anchors.any(anchor => anchor == module))
}

test "whichever other imports move, the anchors begin and end in the same order" (
  imports: [Drawn; 12],
  drawn_anchors: [Small; 3],
) {
  anchors = drawn_anchors.map(anchor => ModuleId(anchor))
  staying = first_routes(routes_of(imports), anchors)
  var remaining = List<Drawn>()
  for id, each in imports {
    if staying.has(id) or not each.would_move { remaining.push(each) }
  }

  expect anchor_log(remaining, anchors) == anchor_log(imports, anchors)
}
