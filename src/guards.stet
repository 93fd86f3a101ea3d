// Finds the modules that a guarded import tests. If an import moved out of one, the guarded import
// might succeed where a module is missing, and the program would skip its fallback.
import graph
import ./project { Project }
import ./routes { ImportId, ModuleId, Routes }
import ./startup { Startup }

// Returns each module that has to keep its imports, with the first guarded import that may load it.
pub fn tested_modules(
  project: Project,
  startup: Startup,
  routes: Routes,
) -> Map<ModuleId, ImportId> {
  claim if project.imports.all(site => not site.written.has_fallback) { result.is_empty() }

  guards = guarded_imports(project, startup)
  if guards.is_empty() { return Map() }

  var tested = Map<ModuleId, ImportId>()
  for guard in guards {
    var stack = copy project.imports[guard].loads
    while stack.pop() is some(module) {
      if tested.has(module) { continue }
      tested[module] = guard
      stack.append(routes.links[module].map(link => link.to))
    }
  }

  required = required_modules(project)
  tested.retain((module, _) => not required.has(module))
  tested
}

// They're in order of path, and then of line.
fn guarded_imports(project: Project, startup: Startup) -> List<ImportId> {
  var guards = List<ImportId>()
  for id, site in project.imports {
    if site.written.has_fallback and startup.runs(site.code()) { guards.push(id) }
  }

  guards.sorted_by(id => {
    site = project.imports[id]
    (project.modules[site.module].path else panic("only a file has imports"), site.written.line)
  })
}

// The entry, and what it loads by unconditional top-level imports alone. The program can't start
// if one of them fails. A certain Link won't do, since it may only be something that the log saw.
fn required_modules(project: Project) -> Set<ModuleId> {
  graph.reachable(project.lineage(project.modules[project.entry].name), module => {
    project.top_level_imports(module)
      .filter(id => not project.imports[id].written.is_conditional)
      .flat_map(id => project.imports[id].loads)
  })
}
