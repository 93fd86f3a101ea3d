// Defines the order in which a run of startup loads its modules, for claims to use.
part proofs/runs

import ./routes { ImportId, Link, ModuleId, Routes }

// The links that one run leaves out. It may skip any that isn't certain, as an `if` does.
pub spec data Run { moved: Set<ImportId>, skipped: Set<Link> }

// Whether the same watched modules load after some moves, in the same order, whatever is skipped.
pub spec fn keeps_order(routes: Routes, watched: Set<ModuleId>, moved: Set<ImportId>) -> Bool {
  every skipped: Set<Link> {
    only(watched, Run { moved, skipped }.order(routes))
      == only(watched, Run { moved: Set(), skipped }.order(routes))
  }
}

pub spec fn only(watched: Set<ModuleId>, modules: [ModuleId]) -> [ModuleId] {
  modules.filter(module => watched.has(module))
}

// The modules that a run loads, in the order that they begin to load.
pub spec fn Run.order(self, routes: Routes) -> [ModuleId] {
  @load(routes, routes.roots.reversed().map(to => Link { to, is_certain: true }), [])
}

// Goes depth first, as Python does. The last of the `pending` links is next.
pub spec fn Run.load(self, routes: Routes, pending: [Link], begun: [ModuleId]) -> [ModuleId] {
  claim every module in begun { result.has(module) }
  decreases (count_left(begun, routes.links.size), pending.size)

  link = pending.last() else return begun
  rest = pending[..pending.size - 1]
  if @passes_over(routes, link, begun) { return @load(routes, rest, begun) }
  proof fewer_are_left(begun, begun + [link.to], routes.links.size)
  @load(routes, rest + routes.links[link.to].reversed(), begun + [link.to])
}

pub spec fn Run.passes_over(self, routes: Routes, link: Link, begun: [ModuleId]) -> Bool {
  not link.remains(@moved)
    or (not link.is_certain and @skipped.has(link))
    or begun.has(link.to)
    or link.to >= routes.links.size
}
