// Finds the imports that wouldn't do the same in the functions that use them.
import ./names { Names }
import ./outline { top_level }
import ./project { Code, Import }
import ./reads { Use }
import ./routes { ImportId }
import ./startup

pub type Hazard =
  | reads_locals(Code)  // That function would find the name among its locals.
  | runs_at_exit(Code)  // Imports no longer work by then.
  | mangles(Code)       // In that function's class, __x means _Class__x.

// `uses` has the uses of each import.
pub fn find(names: Names, uses: [List<Use>]) -> Map<ImportId, Hazard> {
  project = names.project
  at_exit = startup.at_exit(names)
  var hazards = Map<ImportId, Hazard>()
  for id, site in project.imports {
    for use in uses[id] {
      if project.scope(use.code).reads_locals {
        hazards[id] = :reads_locals(use.code)
      } else if at_exit.has(use.code) {
        hazards[id] = :runs_at_exit(use.code)
      } else if has_private_name(site) and project.enclosing_class(use.code).scope != top_level {
        hazards[id] = :mangles(use.code)
      }
    }
  }

  hazards
}

fn has_private_name(site: Import) -> Bool {
  is_private(site.written.module) or (site.written.form is :member(name) and is_private(name))
}

fn is_private(name: Str) -> Bool { name.starts_with("__") and not name.ends_with("__") }
