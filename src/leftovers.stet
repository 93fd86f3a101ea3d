// When a guarded import fails, the modules that finished loading within it are left behind, and
// importing one again loads nothing. So if a imports b and then fails, and b imports a, a later
// `import b` succeeds without a.
import graph { Dominators, Graph }
import ./dotted
import ./load_order
import ./project { Project }
import ./routes { ImportId, ModuleId, Routes }

// These cover just the modules that a guarded import may be the first to load.
pub type Leftovers {
  cycles: List<Int?>,
  cycles_through_packages: List<Int?>,  // Each module leads to its package too.
  dominators: Dominators,               // On the ways in from the guarded imports.
}

pub fn Leftovers.new(project: Project, routes: Routes, guards: [ImportId]) -> Leftovers {
  is_first = load_order.first_loads(in_source_order(project, routes), Set.of(guards))

  // A last node stands for all the guarded imports.
  targets = routes.links.map(links => links.map(link => link.to))
    + [guards.flat_map(id => project.imports[id].loads)]
  var successors = targets.map(modules => modules.filter(id => is_first[id]).map(id => Int(id)))
  loads = Graph.of_lists(successors)
  for id, module in project.modules {
    successors[id].push(project.find(dotted.parent(module.name)) else continue)
  }

  Leftovers {
    cycles: loads.cycles(),
    cycles_through_packages: Graph.of_lists(successors).cycles(),
    dominators: loads.dominators(project.modules.size),
  }
}

// Whether a module may be left behind without one that it imports. It can't be if every way to that
// one leads through it, since both then fail.
pub fn Leftovers.may_lack_import(self, module: ModuleId, imported: ModuleId) -> Bool {
  share_cycle(@cycles, module, imported) and not @dominators.dominates(module, imported)
}

// Whether it may be left behind without a package that it's in.
pub fn Leftovers.may_lack_package(self, module: ModuleId, package: ModuleId) -> Bool {
  share_cycle(@cycles_through_packages, module, package)
}

fn share_cycle(cycles: [Int?], one: ModuleId, other: ModuleId) -> Bool {
  one != other and cycles[one] is not none and cycles[one] == cycles[other]
}

// Routes put a function's imports first, but none can run before the imports above that function.
fn in_source_order(project: Project, routes: Routes) -> Routes {
  links = routes.links.map(links => links.sorted_by(link => match link.by {
    some(id) => Int(project.imports[id].written.line)
    none => if link.is_certain { Int.max_value() } else { 0 }
  }))

  Routes { roots: routes.roots, links }
}
