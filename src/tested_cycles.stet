// Finds the circular imports in which a fallback depends on the order of loading. A guarded import
// of a module that's partly loaded succeeds, and one that fails leaves behind what had finished.
import graph { Graph }
import ./project { Project }
import ./routes { ImportId, ModuleId, Routes }
import ./startup { Startup }

// The modules of a cycle that an import loads, and the module that it's in if that matters.
data WayIn { loads: List<ModuleId>, from: ModuleId? }

// Returns the tested modules of each cycle that has several ways in to them. With only one, they
// load and fail alike whenever that happens.
pub fn order_dependent(
  project: Project,
  startup: Startup,
  routes: Routes,
  tested: Map<ModuleId, ImportId>,
) -> List<ModuleId> {
  claim every module in result { tested.has(module) }

  labels = cycles(project, routes, tested)
  var ways = Map<Int, Set<WayIn>>()
  for site in project.imports {
    if not startup.runs(site.code()) { continue }
    in_cycles = site.loads.filter(id => labels[id] is not none)
    for cycle, loads in in_cycles.group_by(id => labels[id] else panic("it's in a cycle")) {
      is_inside = labels[site.module] == cycle
      if (is_inside and tested.has(site.module)) or not loads.any(id => tested.has(id)) { continue }

      // A module in the cycle has begun loading by then. And a second `import a.b` may succeed
      // where the first failed, if a loads a.b before it fails.
      from: ModuleId? = if is_inside or loads.size > 1 { site.module } else { none }
      ways.get_or_insert(cycle, Set()).add(WayIn { loads, from })
    }
  }

  for id in startup.plugins.filter(id => tested.has(id)) {
    ways.get_or_insert(labels[id] else continue, Set()).add(WayIn { loads: [id], from: none })
  }

  tested.keys().filter(id => labels[id] is some(cycle) and (ways.get(cycle)?.size else 0) > 1)
}

// Labels the cycles among the project's own modules. One that's in a tested package also leads to
// that package, since it may be left behind when the package fails.
fn cycles(project: Project, routes: Routes, tested: Map<ModuleId, ImportId>) -> List<Int?> {
  successors = List.filled_by(project.modules.size, id => {
    module = project.modules[id]
    if module.path is none { return List<Int>() }
    packages = project.packages_of(module.name).filter(package => tested.has(package))
    (routes.links[id].map(link => link.to) + packages).map(to => Int(to))
  })

  Graph.of_lists(successors).cycles()
}
