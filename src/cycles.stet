// Finds the circular imports that only work in one order. If a does `from b import x` and b imports
// a, then loading b first may fail where loading a first didn't, and a move can change which is.
import graph { Graph }
import ./names { Names }
import ./project { Code, Import, Project }
import ./routes { ImportId, ModuleId }
import ./startup { Startup }

pub data Cycle {
  members: List<ModuleId> = [],
  imports: List<ImportId> = [],      // These form the cycle.
  entrances: Set<ModuleId> = Set(),  // The members that code outside the cycle imports.
}

pub fn fragile(names: Names, startup: Startup) -> List<Cycle> {
  project = names.project
  called = startup.while_loading(names)
  is_early = project.imports.map(site => runs_on_import(project, site) or called.has(site.code()))

  // A module's imports never load its own packages, but they can still read from them.
  var inside_reads = List.filled(project.modules.size, List<ImportId>())
  for id, site in project.imports {
    if not is_early[id] { continue }
    for package in project.own_packages_reached(site) { inside_reads[package].push(id) }
  }

  all_cycles(project, is_early, startup.plugins).filter(cycle => {
    reads = cycle.imports + cycle.members.flat_map(module => inside_reads[module])
    reads.any(id => is_read_early(names, startup, id))
  })
}

// `is_early` flags the imports that may run as a module loads.
fn all_cycles(project: Project, is_early: [Bool], plugins: [ModuleId]) -> List<Cycle> {
  var successors = List.filled(project.modules.size, List<Int>())
  for id, site in project.imports {
    if is_early[id] {
      successors[site.module].append(site.loads.map(to => Int(to)))
    }
  }

  labels = Graph.of_lists(successors).cycles()
  var cycles = Map<Int, Cycle>()
  for module, label in labels {
    cycles.get_or_insert(label else continue, Cycle {}).members.push(module)
  }

  for id, site in project.imports {
    for module in site.loads {
      label = labels[module] else continue
      edit cycle = cycles.get(label) else panic("each label has a cycle")
      if labels[site.module] != label {
        // A package is loaded before its submodule.
        if site.loads.first_where(first => labels[first] == label) == module {
          cycle.entrances.add(module)
        }
      } else if is_early[id] {
        cycle.imports.push(id)
      }
    }
  }

  for module in plugins {
    edit cycle = cycles.get(labels[module] else continue) else panic("each label has a cycle")
    cycle.entrances.add(module)
  }

  cycles.values()
}

fn runs_on_import(project: Project, site: Import) -> Bool {
  project.modules[site.module].outline.runs_on_import(site.written.scope)
}

// Whether something may be read from the imported module while it's only partly loaded.
fn is_read_early(names: Names, startup: Startup, id: ImportId) -> Bool {
  site = names.project.imports[id]
  if site.written.form is :star or site.is_call() { return true }
  if site.written.form is :member(name) and not is_always_submodule(names, site, name) {
    return true
  }

  for at, scope in names.project.modules[site.module].outline.scopes {
    if scope.kind is :function and not startup.runs(Code { module: site.module, scope: at }) {
      continue
    }

    if scope.reads().any(reference => names.resolve(site.module, reference).own_imports.has(id)) {
      return true
    }
  }

  false
}

// Whether `from package import name` gets a submodule, however much of the package has loaded.
fn is_always_submodule(names: Names, site: Import, name: Str) -> Bool {
  project = names.project
  submodule = project.find("{site.from}.{name}") else return false
  package = project.named_by(site)

  // As with `from .read import read`.
  is_replaced = project.top_level_imports(package).any(id => {
    other = project.imports[id]
    other.bound_name() == name and other.written.form is :member(_) and other.from != site.from
  })

  not is_replaced and not project.has_stand_in(package, submodule)
}
