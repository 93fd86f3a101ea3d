// Finds the modules that have to load just when they do now.
import ./cycles
import ./detours
import ./dotted
import ./load_order
import ./loading
import ./names { Names }
import ./project { Project }
import ./routes { ImportId, ModuleId, Routes }
import ./runs
import ./startup { Startup }

pub type Reason = side_effects | read_without_import | circular
pub data Anchor { module: ModuleId, reason: Reason }

pub data UnknownModule { name: Text }

// Marking a package marks everything in it.
pub fn marked_modules(project: Project, names: [Text]) -> Set<ModuleId> {
  claim if succeeds {
    every id in 0..project.modules.size {
      result.has(id) == any name in names { dotted.is_within(project.modules[id].name, name) }
    }
  }

  for name in names {
    if project.find(name) is none { fail UnknownModule { name } }
  }

  var marked = Set<ModuleId>()
  for id, module in project.modules {
    if names.any(name => dotted.is_within(module.name, name)) { marked.add(id) }
  }

  marked
}

// Whether the marked modules load as they did, whichever imports move that aren't held.
pub spec fn keeps_marked(
  routes: Routes,
  marked: Set<ModuleId>,
  held: Map<ImportId, Anchor>,
) -> Bool {
  every moved: Set<ImportId> {
    if every id in moved { not held.has(id) } { runs.keeps_order(routes, marked, moved) }
  }
}

// Returns each import that has to stay for an anchor's sake. `script` has the routes when the entry
// is run as a script, if they differ.
pub fn held_imports(
  names: Names,
  startup: Startup,
  routes: Routes,
  script: Routes?,
  marked: Set<ModuleId>,
) -> Map<ImportId, Anchor> {
  claim keeps_marked(routes, marked, result)
  claim if script is some(other) { keeps_marked(other, marked, result) }

  project = names.project
  var reasons = Map<ModuleId, Reason>(), held = Map<ImportId, Anchor>()
  for cycle in cycles.fragile(names, startup) {
    for id in cycle.imports {
      held[id] = Anchor { module: project.imports[id].module, reason: :circular }
    }

    // With only one way in, a cycle loads in the same order whenever that happens.
    if cycle.entrances.size > 1 {
      for module in cycle.members { reasons[module] = :circular }
    }
  }

  for module in read_without_import(names, routes) { reasons[module] = :read_without_import }

  // Nothing can depend on the timing of a module that a log shows startup didn't load.
  may_have_loaded = loading.may_have_loaded(project, startup, routes)
  reasons.retain((id, _) => may_have_loaded[id])
  for module in marked { reasons[module] = :side_effects }

  prove every module in marked { reasons.keys().has(module) }

  // If an import is held twice, the last reason is the one that's given.
  if script is some(other) { hold_first_ways(edit held, other, project, startup, reasons) }
  hold_first_ways(edit held, routes, project, startup, reasons)
  held
}

// A detour may be taken or not, so this holds what comes first with the detours, and without them.
fn hold_first_ways(
  edit held: Map<ImportId, Anchor>,
  routes: Routes,
  project: Project,
  startup: Startup,
  reasons: Map<ModuleId, Reason>,
) {
  claim every id, _ in old held { held.has(id) }
  claim every marked: Set<ModuleId> {
    if every module in marked { reasons.keys().has(module) } { keeps_marked(routes, marked, held) }
  }

  hold_first_routes(edit held, detours.added_to(routes, project, startup, reasons.keys()), reasons)
  hold_first_routes(edit held, routes, reasons)
}

fn hold_first_routes(
  edit held: Map<ImportId, Anchor>,
  routes: Routes,
  reasons: Map<ModuleId, Reason>,
) {
  claim every id, _ in old held { held.has(id) }
  claim every marked: Set<ModuleId> {
    if every module in marked { reasons.keys().has(module) } { keeps_marked(routes, marked, held) }
  }

  first = load_order.first_routes(routes, reasons.keys())
  for id, module in first {
    held[id] = Anchor {
      module,
      reason: reasons.get(module) else panic("only anchors hold imports"),
    }
  }

  prove every moved: Set<ImportId> {
    if every id in moved { not held.has(id) } { load_order.spares(moved, first) }
  }
}

// After a plain `import a`, a.b only works because some other module has imported it.
fn read_without_import(names: Names, routes: Routes) -> List<ModuleId> {
  project = names.project
  var unimported = Set<ModuleId>()
  for module, each in project.modules {
    for reference in each.outline.scopes.flat_map(scope => scope.reads()) {
      for id in names.resolve(module, reference).unimported {
        if not dotted.is_within(each.name, project.modules[id].name) { unimported.add(id) }
      }
    }
  }

  // A library may load it by itself, as numpy does numpy.linalg. And os only poses as a package.
  fixed = routes.graph_of(link => link.by is none)
  unimported.keys().filter(id => {
    module = project.modules[id]
    packages = project.packages_of(module.name).map(package => Int(package))

    // allow(slow-guard): a module is in only a few packages.
    module.name != "os.path" and not fixed.reached(packages)[id]
  })
}
