// Why a Walk holds enough imports. Take two runs that skip the same links, one with some moves and
// one with none. Both keep in step with the walk: they've begun the same modules, apart from those
// that lead to no awaited anchor, and loading one of those begins no anchor.
part of load_order

spec fn only_rises(first: [Size], routes: Routes) -> Bool {
  first.size == routes.links.size and every from in 0..first.size {
    every link in routes.links[from] { link.to >= first.size or first[from] <= first[link.to] }
  }
}

spec fn is_first_reached(first: [Size], routes: Routes, goals: [ModuleId]) -> Bool {
  only_rises(first, routes)
    and every at in 0..goals.size { goals[at] < first.size and first[goals[at]] <= at }
}

// A module is spent once it leads to no awaited anchor.
spec fn Walk.is_spent(self, module: Int) -> Bool {
  not (0 <= module < @first_reached.size and @first_reached[module] < @awaited)
}

spec fn Walk.holds(self, link: Link) -> Bool {
  @is_spent(link.to) or if link.by is some(id) { @held.has(id) } else { true }
}

// Whether it's safe for a run to follow this link to its end.
spec fn Walk.covers(self, link: Link) -> Bool {
  @holds(link) and (@is_spent(link.to) or is_flagged(@is_seen, link.to))
}

spec fn Walk.names_anchors(self) -> Bool {
  every _, anchor in @held { @anchors.has(anchor) }
}

spec fn Walk.is_sound(self, routes: Routes) -> Bool {
  is_first_reached(@first_reached, routes, @anchors)
    and @names_anchors()
    and @is_certain.size == routes.links.size
    and @is_seen.size == routes.links.size
    and @awaited <= @anchors.size
    and (every at in @awaited..@anchors.size { is_flagged(@is_certain, @anchors[at]) })
    and every module in 0..routes.links.size {
      if @is_seen[module] and not @is_certain[module] {
        every link in routes.links[module] { @covers(link) }
      }
    }
}

spec fn Walk.comes_after(self, earlier: Walk) -> Bool {
  @anchors == earlier.anchors
    and @first_reached == earlier.first_reached
    and @awaited <= earlier.awaited
    and every id, _ in earlier.held { @held.has(id) }
}

// Two runs to compare.
spec data Case { watched: Set<ModuleId>, moved: Set<ImportId>, skipped: Set<Link> }

spec fn Case.with_moves(self) -> Run { Run { moved: @moved, skipped: @skipped } }
spec fn Case.without_moves(self) -> Run { Run { moved: Set(), skipped: @skipped } }

spec fn Walk.allows(self, case: Case) -> Bool {
  (every module in case.watched { @anchors.has(module) }) and spares(case.moved, @held)
}

// What each of the two has begun to load.
spec data Begun { with_moves: List<ModuleId>, without_moves: List<ModuleId> }

spec fn Begun.after(self, routes: Routes, case: Case, links: [Link]) -> Begun {
  Begun {
    with_moves: case.with_moves().load(routes, links, @with_moves),
    without_moves: case.without_moves().load(routes, links, @without_moves),
  }
}

spec fn Walk.has_certain(self, begun: [ModuleId]) -> Bool {
  every module: ModuleId {
    if is_flagged(@is_certain, module) { begun.has(module) }
  }
}

spec fn Walk.agrees(self, case: Case, begun: Begun) -> Bool {
  runs.only(case.watched, begun.with_moves) == runs.only(case.watched, begun.without_moves)
    and @has_certain(begun.with_moves)
    and @has_certain(begun.without_moves)
    and every module: ModuleId {
      @is_spent(module) or begun.with_moves.has(module) == begun.without_moves.has(module)
    }
}

// Whether a run gets to its end from here. It may be ahead of the walk, by modules that it
// finished.
spec fn Walk.is_on_course(
  self,
  routes: Routes,
  run: Run,
  pending: [Link],
  begun: [ModuleId],
) -> Bool {
  run.load(routes, pending, begun) == run.order(routes) and every module in begun {
    module < routes.links.size
      and (is_flagged(@is_certain, module)
        or run.passes_over_all(routes, routes.links[module], begun))
  }
}

spec fn Walk.matches(self, routes: Routes, pending: [Link], case: Case, begun: Begun) -> Bool {
  @agrees(case, begun)
    and @is_on_course(routes, case.with_moves(), pending, begun.with_moves)
    and @is_on_course(routes, case.without_moves(), pending, begun.without_moves)
}

spec fn Walk.tracks(self, routes: Routes, pending: [Link], case: Case) -> Bool {
  any begun: Begun { @matches(routes, pending, case, begun) }
}

spec fn Walk.is_in_step(self, routes: Routes, pending: [Link]) -> Bool {
  every case: Case {
    if @allows(case) { @tracks(routes, pending, case) }
  }
}

proof fn starts_in_step(routes: Routes, walk: Walk, pending: [Link]) {
  require every flag in walk.is_certain { not flag }
  require pending == routes.roots.reversed().map(to => Link { to, is_certain: true })
  claim walk.is_in_step(routes, pending)

  prove every case: Case { walk.tracks(routes, pending, case) } by {
    prove walk.matches(routes, pending, case, Begun { with_moves: [], without_moves: [] })
  }
}

proof fn ends_in_order(routes: Routes, walk: Walk) {
  require walk.is_in_step(routes, [])
  claim every watched: Set<ModuleId> {
    every moved: Set<ImportId> {
      if (every module in watched { walk.anchors.has(module) }) and spares(moved, walk.held) {
        keeps_order(routes, watched, moved)
      }
    }
  } by {
    ends_alike(routes, walk, watched, moved)
  }
}

proof fn ends_alike(routes: Routes, walk: Walk, watched: Set<ModuleId>, moved: Set<ImportId>) {
  require walk.is_in_step(routes, [])
  require (every module in watched { walk.anchors.has(module) }) and spares(moved, walk.held)
  claim keeps_order(routes, watched, moved)

  prove every skipped: Set<Link> {
    runs.only(watched, Run { moved, skipped }.order(routes))
      == runs.only(watched, Run { moved: Set(), skipped }.order(routes))
  } by {
    prove walk.allows(Case { watched, moved, skipped })
  }
}

// Following links to spent modules only begins spent modules, and so no watched one.
proof fn loads_only_spent(
  routes: Routes,
  walk: Walk,
  run: Run,
  watched: Set<ModuleId>,
  pending: [Link],
  begun: [ModuleId],
) {
  require only_rises(walk.first_reached, routes)
  require every link in pending { walk.is_spent(link.to) }
  require every module in watched { begun.has(module) or not walk.is_spent(module) }
  claim runs.only(watched, run.load(routes, pending, begun)) == runs.only(watched, begun)
  claim every module in run.load(routes, pending, begun) {
    begun.has(module) or walk.is_spent(module)
  }

  decreases (runs.count_left(begun, routes.links.size), pending.size)

  link = pending.last() else return
  rest = pending[..pending.size - 1]
  if run.passes_over(routes, link, begun) {
    loads_only_spent(routes, walk, run, watched, rest, begun)
  } else {
    runs.fewer_are_left(begun, begun + [link.to], routes.links.size)
    loads_only_spent(
      routes,
      walk,
      run,
      watched,
      rest + routes.links[link.to].reversed(),
      begun + [link.to],
    )
  }
}

proof fn spent_link_agrees(routes: Routes, walk: Walk, case: Case, link: Link, begun: Begun) {
  require walk.is_sound(routes), walk.allows(case), walk.agrees(case, begun), walk.is_spent(link.to)
  claim walk.agrees(case, begun.after(routes, case, [link]))

  loads_only_spent(routes, walk, case.with_moves(), case.watched, [link], begun.with_moves)
  loads_only_spent(routes, walk, case.without_moves(), case.watched, [link], begun.without_moves)
}

proof fn covered_links_agree(
  routes: Routes,
  walk: Walk,
  case: Case,
  pending: [Link],
  begun: Begun,
) {
  require walk.is_sound(routes), walk.allows(case), walk.agrees(case, begun)
  require every link in pending { walk.covers(link) }
  claim walk.agrees(case, begun.after(routes, case, pending))
  decreases (runs.count_left(begun.with_moves, routes.links.size), pending.size)

  link = pending.last() else return
  rest = pending[..pending.size - 1]
  if walk.is_spent(link.to) {
    next = begun.after(routes, case, [link])
    spent_link_agrees(routes, walk, case, link, begun)
    covered_links_agree(routes, walk, case, rest, next)
    runs.loads_in_turn(case.without_moves(), routes, rest, [link], begun.without_moves)
  } else if case.with_moves().passes_over(routes, link, begun.with_moves) {
    covered_links_agree(routes, walk, case, rest, begun)
  } else {
    prove not case.without_moves().passes_over(routes, link, begun.without_moves)
    next = Begun {
      with_moves: begun.with_moves + [link.to],
      without_moves: begun.without_moves + [link.to],
    }

    more = rest + routes.links[link.to].reversed()
    runs.fewer_are_left(begun.with_moves, next.with_moves, routes.links.size)
    covered_links_agree(routes, walk, case, more, next)
  }
}

proof fn passes_on_course(
  routes: Routes,
  walk: Walk,
  run: Run,
  rest: [Link],
  link: Link,
  begun: [ModuleId],
) {
  require walk.is_on_course(routes, run, rest + [link], begun)
  claim walk.is_on_course(routes, run, rest, run.load(routes, [link], begun))

  runs.loads_in_turn(run, routes, rest, [link], begun)
  runs.finishes(run, routes, [link], begun)
}

proof fn passes_in_step(routes: Routes, before: Walk, walk: Walk, pending: [Link], link: Link) {
  require before.is_in_step(routes, pending), pending.last() == link
  require walk.is_sound(routes), walk.comes_after(before), walk.covers(link)
  require walk.is_certain == before.is_certain
  claim walk.is_in_step(routes, pending[..pending.size - 1])

  rest = pending[..pending.size - 1]
  prove every case: Case {
    if walk.allows(case) { walk.tracks(routes, rest, case) }
  } by {
    prove every begun: Begun {
      if before.matches(routes, pending, case, begun) { walk.tracks(routes, rest, case) }
    } by {
      covered_links_agree(routes, walk, case, [link], begun)
      passes_on_course(routes, walk, case.with_moves(), rest, link, begun.with_moves)
      passes_on_course(routes, walk, case.without_moves(), rest, link, begun.without_moves)
    }
  }
}

spec fn including(begun: [ModuleId], module: ModuleId) -> [ModuleId] {
  if begun.has(module) { begun } else { begun + [module] }
}

// If the run has finished the module already, following its links again does nothing.
proof fn enters_on_course(
  routes: Routes,
  before: Walk,
  walk: Walk,
  run: Run,
  rest: [Link],
  link: Link,
  begun: [ModuleId],
) {
  require link.to < routes.links.size, link.to < before.is_certain.size
  require before.is_on_course(routes, run, rest + [link], begun)
  require link.is_certain, link.remains(run.moved), not before.is_certain[link.to]
  require walk.is_certain == before.is_certain.with_item_at(link.to, true)
  claim walk.is_on_course(
    routes,
    run,
    rest + routes.links[link.to].reversed(),
    including(begun, link.to),
  )

  next = routes.links[link.to].reversed()
  prove (rest + [link])[..rest.size] == rest
  if begun.has(link.to) {
    runs.loads_nothing(run, routes, next, begun)
    runs.loads_in_turn(run, routes, rest, next, begun)
  }
}

proof fn enters_in_step(routes: Routes, before: Walk, walk: Walk, pending: [Link], link: Link) {
  require link.to < routes.links.size, link.to < before.is_certain.size
  require before.is_in_step(routes, pending), pending.last() == link, walk.comes_after(before)
  require link.is_certain, not before.is_spent(link.to), not before.is_certain[link.to]
  require if link.by is some(id) { walk.held.has(id) } else { true }
  require walk.is_certain == before.is_certain.with_item_at(link.to, true)
  claim walk.is_in_step(routes, pending[..pending.size - 1] + routes.links[link.to].reversed())

  rest = pending[..pending.size - 1]
  more = rest + routes.links[link.to].reversed()
  prove every case: Case {
    if walk.allows(case) { walk.tracks(routes, more, case) }
  } by {
    prove every begun: Begun {
      if before.matches(routes, pending, case, begun) { walk.tracks(routes, more, case) }
    } by {
      next = Begun {
        with_moves: including(begun.with_moves, link.to),
        without_moves: including(begun.without_moves, link.to),
      }

      enters_on_course(routes, before, walk, case.with_moves(), rest, link, begun.with_moves)
      enters_on_course(routes, before, walk, case.without_moves(), rest, link, begun.without_moves)
      prove walk.agrees(case, next)
    }
  }
}
