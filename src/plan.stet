// Chooses the imports to move, and works out what each step saves.
import bitset { BitSet }
import ./ranking { Saving }
import ./routes {
  ImportId, Link, ModuleId, Routes, is_flagged, loads_only_flagged, moving_more_loads_less,
}
import ./trimming

// A module's own load time, without the modules that it imports.
pub type Micros = Int where it >= 0

pub data Step { moves: List<ImportId>, saved: List<ModuleId>, micros: Int }

pub data Totals { moves: Int, micros: Int }

pub type Plan {
  pub readonly routes: Routes,
  pub readonly times: List<Micros>,
  pub readonly needs: List<List<ImportId>>,  // For each module, the moves that keep it out.
  pub readonly min_saving: Micros,
  pub readonly untrimmed: Totals,  // What the plan would move and save with no minimum.
  pub readonly steps: List<Step> = [],
  pub readonly moved: Set<ImportId> = Set(),
} where times.size == routes.links.size
  // `moved` is the imports that the steps move.
  claim every id: ImportId {
    @moved.has(id) == any step in @steps { step.moves.has(id) }
  }

  // A saved module was loaded during startup, and no route to it remains.
  claim every step in @steps {
    every module in step.saved {
      @routes.loads(module, Set()) and not @routes.loads(module, @moved)
    }
  }

  // Each module that the moves keep out is counted.
  claim every module in 0..@times.size {
    if @routes.loads(module, Set()) and not @routes.loads(module, @moved) {
      any step in @steps { step.saved.has(module) }
    }
  }

  // A step saves the time of its modules, and no module is counted twice.
  claim every step in @steps { step.adds_up(@times) }
  claim every later in 0..@steps.size {
    every earlier in 0..later {
      every module in @steps[later].saved { not @steps[earlier].saved.has(module) }
    }
  }

  // No step saves less than the minimum.
  claim every step in @steps { step.micros >= @min_saving }

spec fn Step.adds_up(self, times: [Micros]) -> Bool {
  @micros == @saved.sum(module => times.get(module) else 0)
    and every module in @saved { module < times.size }
    and every at in 1..@saved.size { @saved[at - 1] < @saved[at] }
}

pub fn Plan.new(
  routes: Routes,
  times: [Micros],
  movable: [ImportId],
  min_saving: Micros = 0,
) -> Plan {
  claim result.routes == routes and result.times == times and result.min_saving == min_saving
  claim every id in result.moved { movable.has(id) }

  // A proof knows nothing about a call that doesn't return, and a set can run out of room. The next
  // claim makes this call, so callers are told that it returns, and needn't search for why.
  claim Set.of(movable) returns _

  // If moving every movable import would keep out a module that takes time, and at least the
  // minimum, the plan keeps it out.
  claim every module in 0..times.size {
    if times[module] >= max(min_saving, 1) and routes.loads(module, result.moved) {
      routes.loads(module, Set.of(movable))
    }
  }

  always_loaded = routes.loaded(Set.of(movable))
  needs = needs_of_each_module(routes, always_loaded, movable)
  savings = List.filled_by(times.size, id => Saving { needs: needs[id], micros: times[id] })
  ranked = ranking.batches(savings)
  untrimmed = Totals {
    moves: ranked.sum(batch => batch.size),
    micros: savings.sum(saving => if saving.needs.is_empty() { 0 } else { saving.micros }),
  }

  var plan = Plan {
    routes,
    times,
    needs: needs.map(set => set.list().map(at => movable[at])),
    min_saving,
    untrimmed,
  }

  batches = trimming.trim(savings, ranked, min_saving)
  for next, batch in batches {
    invariant every done in batches[..next] {
      every module in 0..times.size {
        if times[module] >= min_saving and done.has_all(needs[module]) {
          always_loaded[module] or not routes.loads(module, plan.moved)
        }
      }
    }

    moves = batch.list().map(at => movable[at]).filter(id => not plan.moved.has(id))
    spec before = plan.moved
    plan.add_step(moves)

    // Whether or not they were made, the moves would keep out each module that the batch covers.
    spec tried = with_moves(before, moves)
    prove every at in 0..movable.size {
      if batch.has(at) { tried.has(movable[at]) }
    }

    proof kept_out_once_needs_move(routes, always_loaded, movable, needs, tried)
  }

  proof kept_out_once_needs_move(routes, always_loaded, movable, needs, plan.moved)
  plan
}

pub fn Plan.saved_micros(self) -> Int { @steps.sum(step => step.micros) }

// The ranking only proposes the moves. What they save is found here, by a search of what remains.
// If that's below the minimum, they make no step.
fn Plan.add_step(edit self, moves: [ImportId]) {
  claim @routes == old @routes and @times == old @times and @min_saving == old @min_saving
  claim identical(self, old self)
    or every id: ImportId { @moved.has(id) == ((old @moved).has(id) or moves.has(id)) }

  // The step saves just the modules that had a route before it, and have none after it.
  claim identical(self, old self)
    or (@steps.last() is some(step) and step.moves == moves and every module in 0..@times.size {
      step.saved.has(module)
        == (@routes.loads(module, old @moved) and not @routes.loads(module, @moved))
    })

  // As in `new`, this is for the call in the next claim.
  claim with_moves(old @moved, moves) returns _

  // No module that's out comes back, and the moves are made if they'd keep out a large enough one.
  claim every module in 0..@times.size {
    if @routes.loads(module, @moved) {
      @routes.loads(module, old @moved)
        and (@times[module] < @min_saving or @routes.loads(module, with_moves(old @moved, moves)))
    }
  }

  moved = with_moves(@moved, moves)
  saved = dropped(@routes.loaded(@moved), @routes.loaded(moved))
  proof moving_more_loads_less(@routes, Set(), @moved)
  proof moving_more_loads_less(@routes, @moved, moved)

  micros = saved.sum(module => @times[module])
  if micros < @min_saving { return }
  @steps.push(Step { moves, micros, saved })
  @moved = moved
}

fn with_moves(take moved: Set<ImportId>, moves: [ImportId]) -> Set<ImportId> {
  moved.extend(moves)
  moved
}

fn dropped(before: [Bool], after: [Bool]) -> List<ModuleId> {
  require before.size == after.size
  claim every module in 0..before.size {
    result.has(module) == (before[module] and not after[module])
  }

  claim every module in result { module < before.size }
  claim every at in 1..result.size { result[at - 1] < result[at] }

  var modules = List<ModuleId>()
  for next in 0..before.size {
    if before[next] and not after[next] { modules.push(next) }
  }

  modules
}

// Some modules load even if every movable import moves, and the imports worth moving are those that
// lead from them to the rest. This returns the ones that lead to each module, by their positions in
// `movable`.
fn needs_of_each_module(
  routes: Routes,
  always_loaded: [Bool],
  movable: [ImportId],
) -> List<BitSet> {
  require always_loaded.size == routes.links.size
  claim covers_every_route(result, routes, always_loaded, movable)

  targets = targets_beyond(routes, always_loaded)
  var needs = List.filled(routes.links.size, BitSet())
  for at, id in movable {
    invariant every done in 0..at { is_spread(needs, done, movable[done], routes, always_loaded) }
    invariant every set in needs {
      every n: Int {
        if set.has(n) { 0 <= n < at }
      }
    }

    starts = targets.get(id) else continue
    var is_seen = copy always_loaded
    reached = routes.mark_reached(edit is_seen, starts)
    spec before = needs
    for next, module in reached {
      invariant needs.size == before.size
      invariant every other in 0..needs.size {
        every n: Int {
          needs[other].has(n) == (before[other].has(n) or (n == at and reached[..next].has(other)))
        }
      }

      needs[module].add(at)
    }
  }

  needs
}

// For each import in a module that always loads, the other modules that it leads straight to.
fn targets_beyond(routes: Routes, always_loaded: [Bool]) -> Map<ImportId, List<ModuleId>> {
  require always_loaded.size == routes.links.size
  claim every from in 0..routes.links.size {
    if always_loaded[from] { lists_targets(result, routes.links[from], always_loaded) }
  }

  var targets = Map<ImportId, List<ModuleId>>()
  for from, links in routes.links {
    if not always_loaded[from] { continue }
    for at, link in links {
      invariant every done in 0..from {
        if always_loaded[done] { lists_targets(targets, routes.links[done], always_loaded) }
      }

      invariant lists_targets(targets, links[..at], always_loaded)

      if link.by is some(id) and not always_loaded[link.to] {
        targets.get_or_insert(id, []).push(link.to)
      }
    }
  }

  targets
}

spec fn lists_targets(
  targets: Map<ImportId, List<ModuleId>>,
  links: [Link],
  always_loaded: [Bool],
) -> Bool {
  every link in links {
    if link.by is some(id) and not is_flagged(always_loaded, link.to) {
      targets.get(id) is some(listed) and listed.has(link.to)
    }
  }
}

// Whether the import `id`, at position `at`, is needed by all that it leads to beyond the modules
// that always load.
spec fn is_spread(
  needs: [BitSet],
  at: Int,
  id: Int,
  routes: Routes,
  always_loaded: [Bool],
) -> Bool {
  every from in 0..routes.links.size {
    every link in routes.links[from] {
      if is_needed(needs, from, at)
          or (is_flagged(always_loaded, from) and link.by is some(by) and by == id) {
        is_flagged(always_loaded, link.to) or is_needed(needs, link.to, at)
      }
    }
  }
}

spec fn is_needed(needs: [BitSet], module: Int, at: Int) -> Bool {
  0 <= module < needs.size and needs[module].has(at)
}

spec fn covers_every_route(
  needs: [BitSet],
  routes: Routes,
  always_loaded: [Bool],
  movable: [ImportId],
) -> Bool {
  needs.size == routes.links.size
    and every at in 0..movable.size { is_spread(needs, at, movable[at], routes, always_loaded) }
}

spec fn still_needs(
  needs: [BitSet],
  module: Int,
  movable: [ImportId],
  moved: Set<ImportId>,
) -> Bool {
  any at in 0..movable.size { is_needed(needs, module, at) and not moved.has(movable[at]) }
}

proof fn kept_out_once_needs_move(
  routes: Routes,
  always_loaded: [Bool],
  movable: [ImportId],
  needs: [BitSet],
  moved: Set<ImportId>,
) {
  require routes.is_closed(always_loaded, Set.of(movable))
  require covers_every_route(needs, routes, always_loaded, movable)
  claim every module in 0..needs.size {
    if routes.loads(module, moved) {
      always_loaded[module] or still_needs(needs, module, movable, moved)
    }
  }

  may_load = range_list(0, needs.size)
    .map(module => is_flagged(always_loaded, module) or still_needs(needs, module, movable, moved))
  loads_only_flagged(routes, may_load, moved)
}
