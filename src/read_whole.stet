// Finds the modules that are read whole. Source can't tell which of their names are read, so none
// of their `from` imports can move.
import ./names { Names }
import ./outline { Outline, Reference, any_name }
import ./project { Code, Import, Project }
import ./routes { ModuleId }

// A place that may read any name of a module.
pub data Reading {
  reader: ModuleId,
  line: Size,
  loaded_at: Size? = none,  // The line of the reader's import_module, if it gets the module so.
}

// Returns each such module, with the first place that reads it, by path and then by line.
pub fn find(names: Names) -> Map<ModuleId, Reading> {
  project = names.project
  readings = (mentioned(names) + loaded_by_name(project)).sorted_by(((_, reading)) => {
    (project.modules[reading.reader].path else panic("only a file has code"), reading.line)
  })

  var found = Map<ModuleId, Reading>()
  for (module, reading) in readings {
    if found.has(module) { continue }
    for each in project.with_star_sources(module, offers_every_name) {
      _ = found.get_or_insert(each, reading)
    }
  }

  found
}

// A star import hands on all of a module's names, unless its __all__ chooses among them.
fn offers_every_name(source: Outline) -> Bool {
  source.exports_vary or not source.assigned.has("__all__")
}

fn mentioned(names: Names) -> List<(ModuleId, Reading)> {
  var found = List<(ModuleId, Reading)>()
  for reader, each in names.project.modules {
    for scope in each.outline.scopes {
      for reference in scope.references {
        if not may_hand_on_module(reference) { continue }
        trace = names.resolve(reader, reference)
        for module in trace.modules {
          // After a package's `from .read import read`, that name is the function's.
          if trace.definitions.any(code => code.module == module) { continue }
          found.push((module, Reading { reader, line: reference.line }))
        }
      }
    }
  }

  found
}

// A module can't be called, and `vars(kit)` doesn't mention the modules that kit has imported.
fn may_hand_on_module(reference: Reference) -> Bool {
  not (reference.is_called or reference.is_stored)
    and not reference.path.any(name => name == any_name or name == "__dict__")
}

fn loaded_by_name(project: Project) -> List<(ModuleId, Reading)> {
  by_statement =
    Set.of(project.imports.flat_map(site => if site.is_call() { [] } else { site.loads }))
  var found = List<(ModuleId, Reading)>()
  for site in project.imports {
    if not site.is_call() { continue }
    line = project.modules[site.module].outline.reflects_at else continue
    for module in site.loads + own_modules_named(project, site) {
      if site.from.is_empty() and (by_statement.has(module) or module == project.entry) { continue }
      found.push((module, Reading { reader: site.module, line, loaded_at: site.written.line }))
    }
  }

  found
}

// A call never loads its own module or that one's packages, but it may return them.
fn own_modules_named(project: Project, site: Import) -> List<ModuleId> {
  if site.written.form is :called { return [project.named_by(site)] }
  if site.from.is_empty() { return [] }
  project.lineage(project.modules[site.module].name).filter(id => {
    project.modules[id].name.strip_prefix(site.from) is some(rest) and not rest.is_empty()
  })
}
