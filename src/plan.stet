// Chooses the imports to move, and works out what each step saves.
import bitset { BitSet }
import ./ranking { Saving }
import ./routes { ImportId, ModuleId, Routes }

// A module's own load time, without the modules that it imports.
pub type Micros = Int where it >= 0

pub data Step { moves: List<ImportId>, saved: List<ModuleId>, micros: Int }

pub type Plan {
  pub readonly routes: Routes,
  pub readonly times: List<Micros>,
  pub readonly needs: List<List<ImportId>>,  // For each module, the moves that keep it out.
  pub readonly steps: List<Step> = [],
  pub readonly moved: Set<ImportId> = Set(),
} where times.size == routes.links.size
  // `moved` is the imports that the steps move.
  claim every id: ImportId {
    @moved.has(id) == any step in @steps { step.moves.has(id) }
  }

  // A saved module was loaded during startup, and no route to it remains.
  claim every step in @steps {
    every module in step.saved {
      @routes.loads(module, Set()) and not @routes.loads(module, @moved)
    }
  }

  // A step saves the time of its modules, and no module is counted twice.
  claim every step in @steps { step.adds_up(@times) }
  claim every later in 0..@steps.size {
    every earlier in 0..later {
      every module in @steps[later].saved { not @steps[earlier].saved.has(module) }
    }
  }

spec fn Step.adds_up(self, times: [Micros]) -> Bool {
  @micros == @saved.sum(module => times.get(module) else 0)
    and every module in @saved { module < times.size }
    and every at in 1..@saved.size { @saved[at - 1] < @saved[at] }
}

pub fn Plan.new(routes: Routes, times: [Micros], movable: [ImportId]) -> Plan {
  claim result.routes == routes and result.times == times
  claim every id in result.moved { movable.has(id) }

  needs = needs_of_each_module(routes, movable)
  savings = List.filled_by(times.size, id => Saving { needs: needs[id], micros: times[id] })
  var plan = Plan { routes, times, needs: needs.map(set => set.list().map(at => movable[at])) }
  for batch in ranking.batches(savings) {
    invariant every id in plan.moved { movable.has(id) }

    plan.add_step(batch.map(at => movable[at]))
  }

  plan
}

pub fn Plan.saved_micros(self) -> Int { @steps.sum(step => step.micros) }

// The ranking only proposes the moves. What they save is found here, by a search of what remains.
fn Plan.add_step(edit self, moves: [ImportId]) {
  claim @routes == old @routes and @times == old @times
  claim every id: ImportId { @moved.has(id) == ((old @moved).has(id) or moves.has(id)) }

  // The step saves just the modules that had a route before it, and have none after it.
  claim @steps.last() is some(step) and step.moves == moves and every module in 0..@times.size {
    step.saved.has(module)
      == (@routes.loads(module, old @moved) and not @routes.loads(module, @moved))
  }

  var moved = copy @moved
  moved.extend(moves)
  saved = dropped(@routes.loaded(@moved), @routes.loaded(moved))
  proof routes.moving_more_loads_less(@routes, Set(), @moved)
  proof routes.moving_more_loads_less(@routes, @moved, moved)

  @steps.push(Step { moves, micros: saved.sum(module => @times[module]), saved })
  @moved = moved
}

fn dropped(before: [Bool], after: [Bool]) -> List<ModuleId> {
  require before.size == after.size
  claim every module in 0..before.size {
    result.has(module) == (before[module] and not after[module])
  }

  claim every module in result { module < before.size }
  claim every at in 1..result.size { result[at - 1] < result[at] }

  var modules = List<ModuleId>()
  for next in 0..before.size {
    invariant every module in modules { module < next }

    if before[next] and not after[next] { modules.push(next) }
  }

  modules
}

// Some modules load even if every movable import moves, and the imports worth moving are those that
// lead from them to the rest. This returns the ones that lead to each module, by their positions in
// `movable`.
fn needs_of_each_module(routes: Routes, movable: [ImportId]) -> List<BitSet> {
  always_loaded = routes.loaded(Set.of(movable))
  var targets = Map<ImportId, List<Int>>()
  for from, links in routes.links {
    if not always_loaded[from] { continue }
    for link in links {
      if link.by is some(id) and not always_loaded[link.to] {
        targets.get_or_insert(id, []).push(link.to)
      }
    }
  }

  loads = routes.graph_of(_ => true)
  var needs = List.filled(routes.links.size, BitSet())
  for at, id in movable {
    starts = targets.get(id) else continue
    var is_seen = copy always_loaded

    // allow(slow-guard): an import has only a few targets.
    for module in loads.mark_reached(edit is_seen, starts, (_, _) => true) { needs[module].add(at) }
  }

  needs
}
