// Finds the modules that a guarded import tests. If an import moved out of one, the guarded import
// might succeed where a module is missing, and the program would skip its fallback.
part proofs/guards

import ./dotted
import ./leftovers { Leftovers }
import ./names { Names }
import ./outline { top_level }
import ./project { Code, Import, Project }
import ./routes { ImportId, ModuleId, Routes, loads_only_flagged }
import ./startup { Startup }

// Returns each module that has to keep its imports, with the first guarded import that may load it.
pub fn tested_modules(names: Names, startup: Startup, routes: Routes) -> Map<ModuleId, ImportId> {
  claim if names.project.imports.all(site => not site.written.has_fallback) { result.is_empty() }

  // All that a guarded import may load, by any route, is tested unless the entry can't do without
  // it.
  claim covers_guards(result, names.project, startup, routes)

  project = names.project
  guards = guarded_imports(project, startup)
  if guards.is_empty() { return Map() }

  var tested = loaded_by(names, startup, routes, guards)
  spec loaded = tested
  required = required_modules(names, Leftovers(project, routes, guards))
  tested.retain((module, _) => not required.has(module))
  prove every id in 0..project.imports.size {
    if is_guarded(project.imports[id], startup) {
      every module: ModuleId {
        if may_load(routes, project.imports[id], module) { loaded.has(module) }
      }
    }
  } by {
    stays_inside(routes, project.imports[id], loaded)
  }

  tested
}

pub spec fn covers_guards(
  tested: Map<ModuleId, ImportId>,
  project: Project,
  startup: Startup,
  routes: Routes,
) -> Bool {
  every site in project.imports {
    if is_guarded(site, startup) {
      every module: ModuleId {
        if may_load(routes, site, module) { tested.has(module) or is_required(project, module) }
      }
    }
  }
}

spec fn is_guarded(site: Import, startup: Startup) -> Bool {
  site.written.has_fallback
    and startup.runs(Code { module: site.module, scope: site.written.scope })
}

spec fn may_load(routes: Routes, site: Import, module: Int) -> Bool {
  module < routes.links.size
    and Routes { roots: site.loads, links: routes.links }.loads(module, Set())
}

// Whether the entry or its packages lead to a module by unconditional top-level imports alone.
spec fn is_required(project: Project, module: Int) -> Bool {
  any length: Length { is_required_within(project, module, length.imports) }
}

// A plain `any length: Int` only covers 64 bits, so a proof couldn't always add one more import to
// a chain. The Int in a `spec data` has no limit.
spec data Length { imports: Int }

spec fn is_required_within(project: Project, module: Int, length: Int) -> Bool {
  if length <= 0 { return is_entry_or_its_package(project, module) }
  any from in 0..project.modules.size {
    always_imports(project, from, module) and is_required_within(project, from, length - 1)
  }
}

spec fn is_entry_or_its_package(project: Project, module: Int) -> Bool {
  project.modules.get(project.entry) is some(entry)
    and any id in project.lineage(entry.name) { id == module }
}

spec fn always_imports(project: Project, from: Int, module: Int) -> Bool {
  0 <= from < project.modules.size and any id in project.modules[from].imports {
    project.imports.get(id) is some(site)
      and site.written.scope == top_level
      and not site.written.is_conditional
      and any loaded in site.loads { loaded == module }
  }
}

// Returns each module that the guarded imports may load, with the first of them that may.
fn loaded_by(
  names: Names,
  startup: Startup,
  routes: Routes,
  guards: [ImportId],
) -> Map<ModuleId, ImportId> {
  claim has_all_it_leads_to(result, routes)
  claim every guard in guards { has_its_loads(result, names.project, guard) }

  var loaded = Map<ModuleId, ImportId>(), seen = Set<Code>()
  for at, guard in guards {
    invariant has_all_it_leads_to(loaded, routes)
    invariant every done in guards[..at] { has_its_loads(loaded, names.project, done) }
    invariant every code in seen { code.scope != top_level or loaded.has(code.module) }

    var stack = names.project.imports[guard].loads.map(module => Code { module })
    while stack.pop() is some(code) {
      invariant every done in guards[..at] { has_its_loads(loaded, names.project, done) }
      invariant every other in seen { other.scope != top_level or loaded.has(other.module) }
      invariant every module in names.project.imports[guard].loads {
        loaded.has(module) or stack.has(Code { module })
      }

      invariant every module, _ in loaded {
        module < routes.links.size and every link in routes.links[module] {
          loaded.has(link.to) or stack.has(Code { module: link.to })
        }
      }

      if (code.scope != top_level and not startup.runs(code)) or not seen.add(code) { continue }
      if code.scope == top_level { loaded[code.module] = guard }
      stack.append(may_run_next(names, routes, code))
    }
  }

  loaded
}

// They're in order of path, and then of line.
fn guarded_imports(project: Project, startup: Startup) -> List<ImportId> {
  claim every id in 0..project.imports.size {
    result.has(id) == is_guarded(project.imports[id], startup)
  }

  claim every id in result { id < project.imports.size }

  var guards = List<ImportId>()
  for id, site in project.imports {
    if site.written.has_fallback and startup.runs(site.code()) { guards.push(id) }
  }

  guards.sorted_by(id => {
    site = project.imports[id]
    (project.modules[site.module].path else panic("only a file has imports"), site.written.line)
  })
}

// Routes alone would miss some, since a module has no link to its own package, and may call a
// function that the package got from anywhere.
fn may_run_next(names: Names, routes: Routes, code: Code) -> List<Code> {
  claim if code.scope == top_level {
    code.module < routes.links.size
      and every link in routes.links[code.module] { result.has(Code { module: link.to }) }
  }

  project = names.project
  module = project.modules[code.module]
  loads = if code.scope == top_level {
    routes.links[code.module].map(link => link.to)
  } else {
    module.imports
      .filter(id => project.imports[id].code() == code)
      .flat_map(id => project.imports[id].loads)
  }

  var next = loads.map(loaded => Code { module: loaded })
  for reference in project.scope(code).reads() {
    next.extend(names.resolve(code.module, reference).definitions)
  }

  for scope, inner in module.outline.scopes {
    if inner.parent == code.scope { next.push(Code { ..code, scope }) }
  }

  next
}

// The entry, and what it loads by unconditional top-level imports alone. The program can't start
// if one of them fails. A certain Link won't do, since it may only be something that the log saw.
fn required_modules(names: Names, leftovers: Leftovers) -> Set<ModuleId> {
  claim every module in result { is_required(names.project, module) }

  project = names.project
  var required = Set<ModuleId>(), stack = project.lineage(project.modules[project.entry].name)
  prove every module in stack { is_required(project, module) } by {
    prove is_required_within(project, module, Length { imports: 0 }.imports)
  }

  while stack.pop() is some(module) {
    invariant every other in stack { is_required(project, other) }

    if not required.add(module) { continue }
    next = needed_by(names, leftovers, module)
    prove every other in next { is_required(project, other) } by {
      requires_next(project, module, other)
    }

    stack.append(next)
  }

  required
}

fn needed_by(names: Names, leftovers: Leftovers, module: ModuleId) -> List<ModuleId> {
  claim every other in result { always_imports(names.project, module, other) }

  var needed = List<ModuleId>()
  for id in names.project.top_level_imports(module) {
    site = names.project.imports[id]
    for loaded in site.loads {
      if needs(names, leftovers, site, loaded) { needed.push(loaded) }
    }
  }

  needed
}

// Whether a top-level import is sure to fail along with one of the modules that it may load.
fn needs(names: Names, leftovers: Leftovers, site: Import, module: ModuleId) -> Bool {
  claim if result { not site.written.is_conditional }

  if site.written.is_conditional or leftovers.may_lack_import(site.module, module) { return false }
  project = names.project
  named = project.named_by(site)
  name = project.modules[module].name

  // `import a.b.c` always looks for a as well, but `from a.b import c` is content with a.b.
  if dotted.is_within(site.from, name) {
    return (site.written.form is :whole and not name.has('.'))
      or not leftovers.may_lack_package(named, module)
  }

  not site.may_skip.has(module)
}
