// Finds the modules that a record says startup loads, though no route to them was found.
import graph { Graph }
import ./logged_loads { LoggedLoads }
import ./project { Code, Project }
import ./record { Record }
import ./routes { ModuleId }

// Returns the modules that have to stay loaded whatever moves. `running` is the startup code.
pub fn find(
  project: Project,
  record: Record,
  running: Set<Code>,
  log: LoggedLoads,
) -> List<ModuleId> {
  claim if record.loaded.is_empty() { result.is_empty() }

  if record.loaded.is_empty() { return [] }
  successors = project.modules.map(module => {
    sites = module.imports.filter(id => running.has(project.imports[id].code()))
    written = sites.flat_map(id => project.imports[id].loads)
    (log.fixed_loads(module) + written).map(to => Int(to))
  })

  loads = Graph.of_lists(successors)
  has_route = loads.reached(project.roots.map(id => Int(id)))
  unrouted = record.loaded.keys().filter(id => not has_route[id])
  var plugins = Set.of(outermost(loads, unrouted).flat_map(id => project.with_packages(id)))

  // A file that loaded before the record began may have listed functions, and still have no route.
  is_loaded = loads.extend_reached(has_route, plugins.map(id => Int(id)))
  for module in Set.of(record.listed.map(code => code.module)) {
    if not is_loaded[module] { plugins.extend(successors[module].map(to => ModuleId(to))) }
  }

  plugins.keys().filter(id => not project.roots.has(id))
}

// Leaves out the modules that another of them has a route to, since that route may move. Any module
// in a cycle may have been the first to load, so a cycle is only left out as a whole.
fn outermost(loads: Graph, modules: [ModuleId]) -> List<ModuleId> {
  groups = loads.strongly_connected_components().labels
  var entered = Set<u32>()
  for from in loads.reachable(modules.map(id => Int(id))) {
    for to in loads.successors(from) {
      if groups[to] != groups[from] { entered.add(groups[to]) }
    }
  }

  modules.filter(id => not entered.has(groups[id]))
}
