part of runs

// How many of the first modules haven't begun to load.
pub spec fn count_left(begun: [ModuleId], below: Int) -> Int {
  claim result >= 0

  if below <= 0 { return 0 }
  count_left(begun, below - 1) + if any module in begun { module == below - 1 } { 0 } else { 1 }
}

pub proof fn fewer_are_left(before: [ModuleId], after: [ModuleId], below: Int) {
  require every module in before { after.has(module) }
  claim count_left(after, below) <= count_left(before, below)
  claim every module in after {
    if module < below and not before.has(module) {
      count_left(after, below) < count_left(before, below)
    }
  }

  if below > 0 { fewer_are_left(before, after, below - 1) }
}

// A link is followed to its end before the next one is.
pub proof fn loads_in_turn(
  run: Run,
  routes: Routes,
  later: [Link],
  sooner: [Link],
  begun: [ModuleId],
) {
  claim run.load(routes, later + sooner, begun)
    == run.load(routes, later, run.load(routes, sooner, begun))
  decreases (count_left(begun, routes.links.size), sooner.size)

  link = sooner.last() else return
  rest = sooner[..sooner.size - 1]
  if run.passes_over(routes, link, begun) {
    loads_in_turn(run, routes, later, rest, begun)
  } else {
    next = routes.links[link.to].reversed()
    fewer_are_left(begun, begun + [link.to], routes.links.size)
    loads_in_turn(run, routes, later, rest + next, begun + [link.to])
  }
}

pub spec fn Run.passes_over_all(self, routes: Routes, links: [Link], begun: [ModuleId]) -> Bool {
  every link in links { @passes_over(routes, link, begun) }
}

pub proof fn loads_nothing(run: Run, routes: Routes, pending: [Link], begun: [ModuleId]) {
  require run.passes_over_all(routes, pending, begun)
  claim run.load(routes, pending, begun) == begun

  if pending.size > 0 {
    loads_nothing(run, routes, pending[..pending.size - 1], begun)
  }
}

// Each module that a run begins has had its links followed by the end.
pub proof fn finishes(run: Run, routes: Routes, pending: [Link], begun: [ModuleId]) {
  claim run.passes_over_all(routes, pending, run.load(routes, pending, begun))
  claim every module in run.load(routes, pending, begun) {
    begun.has(module)
      or (module < routes.links.size
        and run.passes_over_all(routes, routes.links[module], run.load(routes, pending, begun)))
  }

  decreases (count_left(begun, routes.links.size), pending.size)

  link = pending.last() else return
  rest = pending[..pending.size - 1]
  if run.passes_over(routes, link, begun) {
    finishes(run, routes, rest, begun)
  } else {
    next = routes.links[link.to].reversed()
    fewer_are_left(begun, begun + [link.to], routes.links.size)
    finishes(run, routes, rest + next, begun + [link.to])
  }
}
