// Finds the imports that have to stay so that chosen modules, the anchors, load just as they did.
part proofs/load_order

import ./routes { ImportId, Link, ModuleId, Routes, is_flagged }
import ./runs { Run, keeps_order }

// Returns each import that may be the first to lead to an anchor, and one such anchor. Any other
// import only leads to anchors that are certain to be loaded by then.
pub fn first_routes(routes: Routes, anchors: [ModuleId]) -> Map<ImportId, ModuleId> {
  claim every _, anchor in result { anchors.has(anchor) }

  // Whichever other imports move, any of the anchors load as they did.
  claim every watched: Set<ModuleId> {
    every moved: Set<ImportId> {
      if (every module in watched { anchors.has(module) }) and spares(moved, result) {
        keeps_order(routes, watched, moved)
      }
    }
  }

  order = replay(routes)
  var walk = Walk(routes, anchors.sorted_by(anchor => -order.loaded_by[anchor]))
  var pending = routes.roots.reversed().map(to => Link { to, is_certain: true })
  proof starts_in_step(routes, walk, pending)
  loop {
    invariant walk.is_sound(routes) and walk.is_in_step(routes, pending)
    invariant every anchor in anchors { walk.anchors.has(anchor) }
    invariant every anchor in walk.anchors { anchors.has(anchor) }

    spec before = walk
    spec waiting = pending
    link = pending.pop() else break
    walk.hold(link)
    if link.is_certain and walk.leads_to_awaited(link.to) and not walk.is_certain[link.to] {
      walk.enter(routes, link.to)
      pending.extend(routes.links[link.to].reversed())
      proof enters_in_step(routes, before, walk, waiting, link)
    } else {
      walk.hold_beyond(routes, link.to)
      proof passes_in_step(routes, before, walk, waiting, link)
    }
  }

  proof ends_in_order(routes, walk)
  walk.held
}

pub spec fn spares(moved: Set<ImportId>, held: Map<ImportId, ModuleId>) -> Bool {
  every id in moved { not held.has(id) }
}

// Goes along the links that are certain, as Python does, until each anchor is certain to be loaded.
data Walk {
  anchors: List<ModuleId>,  // The last is expected to load first.
  // For each module, the first of those that it leads to, or their number.
  first_reached: List<Size>,
  awaited: Size,           // The anchors from here on are certain to have begun loading.
  is_certain: List<Bool>,  // The module is certain to have begun loading.
  is_seen: List<Bool>,     // It may have.
  held: Map<ImportId, ModuleId> = Map(),
}

fn Walk.new(routes: Routes, take anchors: List<ModuleId>) -> Walk {
  claim result.is_sound(routes) and result.anchors == anchors
  claim every flag in result.is_certain { not flag }

  nothing = List.filled(routes.links.size, false)
  first_reached = first_goals(routes, anchors)
  Walk { anchors, first_reached, awaited: anchors.size, is_certain: nothing, is_seen: nothing }
}

fn Walk.leads_to_awaited(self, module: ModuleId) -> Bool { @first_reached[module] < @awaited }

fn Walk.hold(edit self, link: Link) {
  claim identical(self, Walk { ..old self, held: @held })
  claim every id, _ in old @held { @held.has(id) }
  claim @holds(link)
  claim if (old self).names_anchors() { @names_anchors() }

  if @leads_to_awaited(link.to) and link.by is some(id) {
    @held[id] = @anchors[@first_reached[link.to]]
  }
}

fn Walk.enter(edit self, routes: Routes, module: ModuleId) {
  proved require @is_sound(routes)
  claim @is_sound(routes) and @comes_after(old self)
  claim module < routes.links.size and @is_certain == (old @is_certain).with_item_at(module, true)
  claim identical(@held, old @held)

  @is_certain[module] = true
  @is_seen[module] = true
  while @awaited > 0 and @is_certain[@anchors[@awaited - 1]] { @awaited -= 1 }
}

// A link that isn't certain may load all that it leads to, and nothing is any more certain after
// it.
fn Walk.hold_beyond(edit self, routes: Routes, start: ModuleId) {
  proved require @is_sound(routes)
  claim @is_sound(routes) and @comes_after(old self) and is_flagged(@is_seen, start)
  claim @is_certain == old @is_certain and @awaited == old @awaited

  reached = routes.mark_reached(edit @is_seen, [start])
  links = reached.flat_map(module => routes.links[module])
  spec marked = self
  for at, link in links {
    invariant every id, _ in marked.held { @held.has(id) }
    invariant every done in links[..at] { @holds(done) }

    @hold(link)
  }
}

// For each module, the position of the first goal that it leads to, or else the number of goals.
fn first_goals(routes: Routes, goals: [ModuleId]) -> List<Size> {
  claim is_first_reached(result, routes, goals)

  backward = routes.backward()
  var first = List.filled(routes.links.size, Size(goals.size))
  var is_seen = List.filled(routes.links.size, false)
  for at, goal in goals {
    invariant every module in 0..first.size {
      if is_seen[module] { first[module] < at } else { first[module] == goals.size }
    }

    // A module leads to every goal that its links do, so its first goal is no later than theirs.
    invariant only_rises(first, routes)

    reached = backward.mark_reached(edit is_seen, [goal])
    spec before = first
    for next, module in reached {
      invariant every other in 0..first.size {
        first[other] == if reached[..next].has(other) { at } else { before[other] }
      }

      first[module] = at
    }
  }

  first
}

// Flags the modules that one of these imports may be the first to load.
pub fn first_loads(routes: Routes, imports: Set<ImportId>) -> List<Bool> {
  order = replay(routes)
  starts = routes.links.flat_map(links => links.filter_map(link => {
    id = try link.by
    if imports.has(id) { (try order.may_run_at.get(id), link.to) } else { none }
  }))

  // A later import gets no further through a module than an earlier one did.
  loads = routes.graph_of(_ => true)
  var is_first = List.filled(routes.links.size, false)
  for (time, start) in starts.sorted() {
    if order.loaded_by[start] <= time { continue }
    _ = loads.mark_reached(edit is_first, [start], (_, to) => order.loaded_by[to] > time)
  }

  is_first
}

// Time is the number of modules that are certain to have begun loading.
data Order {
  loaded_by: List<Int>,  // For each module. It's the largest Int if the module may never load.
  may_run_at: Map<ImportId, Int> = Map(),  // The earliest time for each import.
}

// Follows the links depth first, as Python does.
fn replay(routes: Routes) -> Order {
  never_certain = Int.max_value()
  var order = Order { loaded_by: List.filled(routes.links.size, never_certain) }, time = 0
  var is_visited = List.filled(routes.links.size, false)
  var stack = routes.roots.reversed().map(to => Link { to, is_certain: true })
  while stack.pop() is some(link) {
    if link.by is some(id) and not order.may_run_at.has(id) { order.may_run_at[id] = time }

    // A module that may have been loaded is followed again once it's certain to be.
    if order.loaded_by[link.to] != never_certain { continue }
    if is_visited[link.to] and not link.is_certain { continue }
    is_visited[link.to] = true
    if link.is_certain {
      time += 1
      order.loaded_by[link.to] = time
    }

    for next in reverse routes.links[link.to] {
      stack.push(Link { ..next, is_certain: link.is_certain and next.is_certain })
    }
  }

  order
}
