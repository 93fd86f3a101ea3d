// The routes by which startup loads modules, and what's still loaded once some imports have moved.
import graph { Graph }

pub type ModuleId = Size
pub type ImportId = Size

// One module loads another.
pub data Link {
  to: ModuleId,
  by: ImportId? = none,      // The import that does it, if the module's source has one.
  is_certain: Bool = false,  // It's followed whenever its module loads.
}

pub data Routes {
  roots: List<ModuleId>,    // These are loaded whatever moves.
  links: List<List<Link>>,  // Each module's links, in the order that it follows them.
}

pub fn Routes.graph_of(self, is_wanted: fn(Link) -> Bool) -> Graph {
  Graph.of_lists(@links.map(links => links.filter(is_wanted).map(link => Int(link.to))))
}

pub fn Link.remains(self, moved: Set<ImportId>) -> Bool {
  claim result == (@by is none or every id in moved { @by != id })

  not (@by is some(id) and moved.has(id))
}

// Whether startup has a route to the module that uses none of the moved imports.
pub spec fn Routes.loads(self, module: Int, moved: Set<ImportId>) -> Bool {
  any length: Size { @has_route(module, length, moved) }
}

// The same, for a route of exactly `length` links.
spec fn Routes.has_route(self, module: Int, length: Int, moved: Set<ImportId>) -> Bool {
  if length <= 0 {
    return any root in @roots { root == module }
  }

  any from in 0..@links.size {
    @has_link(from, module, moved) and @has_route(from, length - 1, moved)
  }
}

spec fn Routes.has_link(self, from: Int, to: Int, moved: Set<ImportId>) -> Bool {
  0 <= from < @links.size and any link in @links[from] { link.to == to and link.remains(moved) }
}

// Returns the modules that startup loads without the moved imports.
pub fn Routes.loaded(self, moved: Set<ImportId>) -> List<Bool> {
  claim @is_closed(result, moved)
  claim every module in 0..@links.size { result[module] == @loads(module, moved) }

  var is_loaded = List.filled(@links.size, false), queue = copy @roots, next = 0
  for root in @roots { is_loaded[root] = true }

  spec var lengths = List.filled(queue.size, 0)  // The length of a route to each queued module.
  while next < queue.size {
    invariant is_loaded.size == @links.size
      and lengths.size == queue.size
      and 0 <= next <= queue.size
    invariant every module in 0..@links.size { is_loaded[module] == queue.has(module) }
    invariant every at in 0..queue.size {
      0 <= lengths[at] <= at and @has_route(queue[at], lengths[at], moved)
    }

    // The modules before `next` have had all their links followed.
    invariant every at in 0..next {
      queue[at] < @links.size and are_followed(@links[queue[at]], is_loaded, moved)
    }

    from = queue[next]
    for done, link in @links[from] {
      invariant are_followed(@links[from][..done], is_loaded, moved)

      if not is_loaded[link.to] and link.remains(moved) {
        is_loaded[link.to] = true
        queue.push(link.to)
        spec lengths = lengths + [lengths[next] + 1]
      }
    }

    next += 1
  }

  // No remaining link leaves the flagged modules, so no route does.
  prove @is_closed(is_loaded, moved)
  proof loads_only_flagged(self, is_loaded, moved)

  is_loaded
}

// Marks `starts` and all that they lead to, without going through a module that's marked already.
// It returns the modules that it marked.
pub fn Routes.mark_reached(self, edit is_marked: List<Bool>, starts: [ModuleId]) -> List<ModuleId> {
  claim is_marked.size == (old is_marked).size
  claim every module in 0..is_marked.size {
    is_marked[module] == ((old is_marked)[module] or result.has(module))
  }

  claim every module in result { not is_flagged(old is_marked, module) }
  claim every start in starts { is_flagged(is_marked, start) }
  claim every module in result {
    module < is_marked.size
      and module < @links.size
      and every link in @links[module] { is_flagged(is_marked, link.to) }
  }

  var found = List<ModuleId>(), stack = copy starts
  while stack.pop() is some(next) {
    invariant every start in starts { is_flagged(is_marked, start) or stack.has(start) }
    invariant every module in found {
      module < is_marked.size
        and module < @links.size
        and every link in @links[module] { is_flagged(is_marked, link.to) or stack.has(link.to) }
    }

    if is_marked[next] { continue }
    is_marked[next] = true
    found.push(next)
    stack.append(@links[next].map(link => link.to))
  }

  found
}

// Returns routes with no roots, in which each link leads the other way.
pub fn Routes.backward(self) -> Routes {
  claim result.links.size == @links.size
  claim every from in 0..@links.size { lead_back(result.links, from, @links[from]) }

  var back = List.filled(@links.size, List<Link>())
  for from, links in @links {
    for link in links { back[link.to].push(Link { to: from }) }
  }

  Routes { roots: [], links: back }
}

spec fn lead_back(back: [List<Link>], from: Int, links: [Link]) -> Bool {
  every link in links {
    link.to < back.size and any other in back[link.to] { other.to == from }
  }
}

pub spec fn is_flagged(flags: [Bool], at: Int) -> Bool { 0 <= at < flags.size and flags[at] }

spec fn are_followed(links: [Link], is_loaded: [Bool], moved: Set<ImportId>) -> Bool {
  every link in links {
    link.to < is_loaded.size and (is_loaded[link.to] or not link.remains(moved))
  }
}

// Whether the flagged modules include the roots, and all that their remaining links lead to.
pub spec fn Routes.is_closed(self, is_loaded: [Bool], moved: Set<ImportId>) -> Bool {
  is_loaded.size == @links.size and every module in 0..@links.size {
    if is_loaded[module] {
      are_followed(@links[module], is_loaded, moved)
    } else {
      not @roots.has(module)
    }
  }
}

spec fn Routes.flags_route_ends(
  self,
  is_loaded: [Bool],
  length: Int,
  moved: Set<ImportId>,
) -> Bool {
  every module in 0..is_loaded.size { is_loaded[module] or not @has_route(module, length, moved) }
}

proof fn routes_end_inside(routes: Routes, is_loaded: [Bool], length: Size, moved: Set<ImportId>) {
  require routes.is_closed(is_loaded, moved)
  claim routes.flags_route_ends(is_loaded, length, moved)

  if length > 0 { routes_end_inside(routes, is_loaded, length - 1, moved) }
}

pub proof fn loads_only_flagged(routes: Routes, is_loaded: [Bool], moved: Set<ImportId>) {
  require routes.is_closed(is_loaded, moved)
  claim every module in 0..is_loaded.size { is_loaded[module] or not routes.loads(module, moved) }

  prove every length: Size { routes.flags_route_ends(is_loaded, length, moved) } by {
    routes_end_inside(routes, is_loaded, length, moved)
  }
}

pub proof fn moving_more_loads_less(routes: Routes, fewer: Set<ImportId>, more: Set<ImportId>) {
  require every id in fewer { more.has(id) }
  claim every module: ModuleId {
    if routes.loads(module, more) { routes.loads(module, fewer) }
  }

  prove every length: Size { routes.keeps_routes(length, fewer, more) } by {
    routes_are_kept(routes, length, fewer, more)
  }
}

spec fn Routes.keeps_routes(self, length: Int, fewer: Set<ImportId>, more: Set<ImportId>) -> Bool {
  every module: ModuleId {
    if @has_route(module, length, more) { @has_route(module, length, fewer) }
  }
}

proof fn routes_are_kept(routes: Routes, length: Size, fewer: Set<ImportId>, more: Set<ImportId>) {
  require every id in fewer { more.has(id) }
  claim routes.keeps_routes(length, fewer, more)

  if length > 0 { routes_are_kept(routes, length - 1, fewer, more) }
}
