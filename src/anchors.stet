// Finds the modules that have to load just when they do now.
import ./cycles
import ./detours
import ./dotted
import ./load_order
import ./loading
import ./names { Names }
import ./project { Project }
import ./routes { ImportId, ModuleId, Routes }
import ./runs
import ./startup { Startup }

pub type Reason = side_effects | read_without_import | circular
pub data Anchor { module: ModuleId, reason: Reason }

pub data UnknownModule { name: Text }

// Marking a package marks everything in it.
pub fn marked_modules(project: Project, names: [Text]) -> Set<ModuleId> {
  claim if succeeds {
    every id in 0..project.modules.size {
      result.has(id) == any name in names { dotted.is_within(project.modules[id].name, name) }
    }
  }

  for name in names {
    if project.find(name) is none { fail UnknownModule { name } }
  }

  var marked = Set<ModuleId>()
  for id, module in project.modules {
    if names.any(name => dotted.is_within(module.name, name)) { marked.add(id) }
  }

  marked
}

// Whether the marked modules load as they did, whichever imports move that aren't held.
pub spec fn keeps_marked(
  routes: Routes,
  marked: Set<ModuleId>,
  held: Map<ImportId, Anchor>,
) -> Bool {
  every moved: Set<ImportId> {
    if every id in moved { not held.has(id) } { runs.keeps_order(routes, marked, moved) }
  }
}

// Returns each import that has to stay for an anchor's sake.
pub fn held_imports(
  names: Names,
  startup: Startup,
  routes: Routes,
  marked: Set<ModuleId>,
) -> Map<ImportId, Anchor> {
  claim keeps_marked(routes, marked, result)

  var reasons = Map<ModuleId, Reason>(), held = Map<ImportId, Anchor>()
  for cycle in cycles.fragile(names, startup) {
    for id in cycle.imports {
      held[id] = Anchor { module: names.project.imports[id].module, reason: :circular }
    }

    // With only one way in, a cycle loads in the same order whenever that happens.
    if cycle.entrances.size > 1 {
      for module in cycle.members { reasons[module] = :circular }
    }
  }

  for module in read_without_import(names, routes) { reasons[module] = :read_without_import }

  // Nothing can depend on the timing of a module that a log shows startup didn't load.
  may_have_loaded = loading.may_have_loaded(names.project, startup, routes)
  reasons.retain((id, _) => may_have_loaded[id])
  for module in marked { reasons[module] = :side_effects }

  roundabout = detours.added_to(routes, names.project, startup, reasons.keys())
  for id, module in load_order.first_routes(roundabout, reasons.keys()) {
    held[id] = anchor_at(reasons, module)
  }

  prove every module in marked { reasons.keys().has(module) }
  first = load_order.first_routes(routes, reasons.keys())
  for id, module in first {
    invariant every done, _ in first { _rest.has(done) or held.has(done) }

    held[id] = anchor_at(reasons, module)
  }

  prove every moved: Set<ImportId> {
    if every id in moved { not held.has(id) } { load_order.spares(moved, first) }
  }

  held
}

fn anchor_at(reasons: Map<ModuleId, Reason>, module: ModuleId) -> Anchor {
  Anchor { module, reason: reasons.get(module) else panic("only anchors hold imports") }
}

// After a plain `import a`, a.b only works because some other module has imported it.
fn read_without_import(names: Names, routes: Routes) -> List<ModuleId> {
  project = names.project
  var unimported = Set<ModuleId>()
  for module, each in project.modules {
    for reference in each.outline.scopes.flat_map(scope => scope.reads()) {
      for id in names.resolve(module, reference).unimported {
        if not dotted.is_within(each.name, project.modules[id].name) { unimported.add(id) }
      }
    }
  }

  // A library may load it by itself, as numpy does numpy.linalg. And os only poses as a package.
  fixed = routes.graph_of(link => link.by is none)
  unimported.keys().filter(id => {
    module = project.modules[id]
    packages = project.lineage(dotted.parent(module.name)).map(package => Int(package))

    // allow(slow-guard): a module is in only a few packages.
    module.name != "os.path" and not fixed.reached(packages)[id]
  })
}
