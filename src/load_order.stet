// Finds the imports that have to stay so that chosen modules, the anchors, load just as they did.
import ./routes { ImportId, Link, ModuleId, Routes }

// Returns each import that may be the first to lead to an anchor, and one such anchor. Any other
// import only leads to anchors that are certain to be loaded by then.
pub fn first_routes(routes: Routes, anchors: [ModuleId]) -> Map<ImportId, ModuleId> {
  order = replay(routes)
  latest_first = anchors.sorted_by(anchor => -order.loaded_by[anchor])
  loads = routes.graph_of(_ => true)

  // allow(slow-guard): it's checked once.
  latest_reached = loads.first_goal(latest_first.map(anchor => Int(anchor)))

  var held = Map<ImportId, ModuleId>()
  for links in routes.links {
    for link in links {
      id = link.by else continue
      earliest = order.may_run_at.get(id) else continue
      anchor = latest_first[latest_reached[link.to] else continue]
      if order.loaded_by[anchor] > earliest { held[id] = anchor }
    }
  }

  held
}

// Flags the modules that one of these imports may be the first to load.
pub fn first_loads(routes: Routes, imports: Set<ImportId>) -> List<Bool> {
  order = replay(routes)
  starts = routes.links.flat_map(links => links.filter_map(link => {
    id = try link.by
    if imports.has(id) { (try order.may_run_at.get(id), link.to) } else { none }
  }))

  // A later import gets no further through a module than an earlier one did.
  loads = routes.graph_of(_ => true)
  var is_first = List.filled(routes.links.size, false)
  for (time, start) in starts.sorted() {
    if order.loaded_by[start] <= time { continue }
    _ = loads.mark_reached(edit is_first, [start], (_, to) => order.loaded_by[to] > time)
  }

  is_first
}

// Time is the number of modules that are certain to have begun loading.
data Order {
  loaded_by: List<Int>,  // For each module. It's the largest Int if the module may never load.
  may_run_at: Map<ImportId, Int> = Map(),  // The earliest time for each import.
}

// Follows the links depth first, as Python does.
fn replay(routes: Routes) -> Order {
  never_certain = Int.max_value()
  var order = Order { loaded_by: List.filled(routes.links.size, never_certain) }, time = 0
  var is_visited = List.filled(routes.links.size, false)
  var stack = routes.roots.reversed().map(to => Link { to, is_certain: true })
  while stack.pop() is some(link) {
    if link.by is some(id) and not order.may_run_at.has(id) { order.may_run_at[id] = time }

    // A module that may have been loaded is followed again once it's certain to be.
    if order.loaded_by[link.to] != never_certain { continue }
    if is_visited[link.to] and not link.is_certain { continue }
    is_visited[link.to] = true
    if link.is_certain {
      time += 1
      order.loaded_by[link.to] = time
    }

    for next in reverse routes.links[link.to] {
      stack.push(Link { ..next, is_certain: link.is_certain and next.is_certain })
    }
  }

  order
}
