// Finds the modules that a guarded import tests. If an import moved out of one, the guarded import
// might succeed where a module is missing, and the program would skip its fallback.
import graph
import ./dotted
import ./leftovers { Leftovers }
import ./names { Names }
import ./outline { top_level }
import ./project { Code, Import, Project }
import ./routes { ImportId, ModuleId, Routes }
import ./startup { Startup }

// Returns each module that has to keep its imports, with the first guarded import that may load it.
pub fn tested_modules(names: Names, startup: Startup, routes: Routes) -> Map<ModuleId, ImportId> {
  claim if names.project.imports.all(site => not site.written.has_fallback) { result.is_empty() }

  project = names.project
  guards = guarded_imports(project, startup)
  if guards.is_empty() { return Map() }

  var tested = Map<ModuleId, ImportId>(), seen = Set<Code>()
  for guard in guards {
    var stack = project.imports[guard].loads.map(module => Code { module })
    while stack.pop() is some(code) {
      if not startup.runs(code) or not seen.add(code) { continue }
      if code.scope == top_level { tested[code.module] = guard }
      stack.append(may_run_next(names, routes, code))
    }
  }

  required = required_modules(names, Leftovers(project, routes, guards))
  tested.retain((module, _) => not required.has(module))
  tested
}

// They're in order of path, and then of line.
fn guarded_imports(project: Project, startup: Startup) -> List<ImportId> {
  var guards = List<ImportId>()
  for id, site in project.imports {
    if site.written.has_fallback and startup.runs(site.code()) { guards.push(id) }
  }

  guards.sorted_by(id => {
    site = project.imports[id]
    (project.modules[site.module].path else panic("only a file has imports"), site.written.line)
  })
}

// Routes alone would miss some, since a module has no link to its own package, and may call a
// function that the package got from anywhere.
fn may_run_next(names: Names, routes: Routes, code: Code) -> List<Code> {
  project = names.project
  module = project.modules[code.module]
  loads = if code.scope == top_level {
    routes.links[code.module].map(link => link.to)
  } else {
    module.imports
      .filter(id => project.imports[id].code() == code)
      .flat_map(id => project.imports[id].loads)
  }

  var next = loads.map(loaded => Code { module: loaded })
  for reference in project.scope(code).reads() {
    next.extend(names.resolve(code.module, reference).definitions)
  }

  for scope, inner in module.outline.scopes {
    if inner.parent == code.scope { next.push(Code { ..code, scope }) }
  }

  next
}

// The entry, and what it loads by unconditional top-level imports alone. The program can't start
// if one of them fails. A certain Link won't do, since it may only be something that the log saw.
fn required_modules(names: Names, leftovers: Leftovers) -> Set<ModuleId> {
  project = names.project
  graph.reachable(project.lineage(project.modules[project.entry].name), module => {
    project.top_level_imports(module).flat_map(id => {
      site = project.imports[id]
      site.loads.filter(loaded => needs(names, leftovers, site, loaded))
    })
  })
}

// Whether a top-level import is sure to fail along with one of the modules that it may load.
fn needs(names: Names, leftovers: Leftovers, site: Import, module: ModuleId) -> Bool {
  if site.written.is_conditional or leftovers.may_lack_import(site.module, module) { return false }
  project = names.project
  named = project.named_by(site)
  name = project.modules[module].name

  // `import a.b.c` always looks for a as well, but `from a.b import c` is content with a.b.
  if dotted.is_within(site.from, name) {
    return (site.written.form is :whole and not name.has('.'))
      or not leftovers.may_lack_package(named, module)
  }

  may_omit = site.written.form is :star and project.modules[named].outline.exports_vary
  not may_omit and not names.has_stand_in(named, module)
}
