// Finds the imports that wouldn't do the same in the functions that use them.
import ./dotted
import ./load_order
import ./names { Names }
import ./outline { any_name, top_level }
import ./project { Code, Import, Project }
import ./reads { Reads }
import ./routes { ImportId, ModuleId, Routes }

pub type Hazard =
  | reads_locals(Code)    // That function would find the name among its locals.
  | mangles(Code)         // In that function's class, __x means _Class__x.
  | is_assigned(Code)     // That code assigns the name that it copies.
  | replaces(ModuleId)    // Loading that submodule replaces its package's name for something else.
  | offered_by(ModuleId)  // Whatever loads that plugin may read the name from it.

pub fn find(
  names: Names,
  routes: Routes,
  found: Reads,
  plugins: [ModuleId],
) -> Map<ImportId, Hazard> {
  project = names.project
  assigned = assigned_members(names)
  var hazards = ways_to_namesakes(project, routes)
  for (id, plugin) in read_by_loaders(names, plugins, found.loose_ends.attributes) {
    hazards[id] = :offered_by(plugin)
  }

  for id, site in project.imports {
    if site.written.form is :member(name) {
      source = project.named_by(site)
      if (assigned.get((source, name)) else assigned.get((source, any_name))) is some(code) {
        hazards[id] = :is_assigned(code)
      }
    }

    for use in found.uses[id] {
      if project.scope(use.code).reads_locals {
        hazards[id] = :reads_locals(use.code)
      } else if has_private_name(site) and project.enclosing_class(use.code).scope != top_level {
        hazards[id] = :mangles(use.code)
      }
    }
  }

  hazards
}

// As after import_module, whoever is handed a plugin may read any attribute that's named anywhere.
fn read_by_loaders(
  names: Names,
  plugins: [ModuleId],
  attributes: Set<Text>,
) -> List<(ImportId, ModuleId)> {
  plugins.flat_map(module => {
    names.trace(Code { module }, [any_name])
      .imports()
      .filter(id => names.project.imports[id].bound_name() is some(name) and attributes.has(name))
      .map(id => (id, module))
  })
}

// The modules' names that are assigned from outside, as by `units.SCALE = 2`, and a place that
// does.
fn assigned_members(names: Names) -> Map<(ModuleId, Text), Code> {
  var assigned = Map<(ModuleId, Text), Code>()
  for module, each in names.project.modules {
    for scope, found in each.outline.scopes {
      for reference in found.references.filter(reference => reference.is_stored) {
        holder = reference.path[..reference.path.size - 1]
        for target in names.trace(Code { module, scope: reference.owner }, holder).modules {
          assigned[(target, copy reference.last_name())] = Code { module, scope }
        }
      }
    }
  }

  assigned
}

// If a package loads a submodule and binds its name too, whichever comes last has the name.
fn ways_to_namesakes(project: Project, routes: Routes) -> Map<ImportId, Hazard> {
  var namesakes = Map<ModuleId, List<ModuleId>>(), hazards = Map<ImportId, Hazard>()
  for id, module in project.modules {
    package = project.find(dotted.parent(module.name)) else continue
    if project.has_namesake(package, id) { namesakes.get_or_insert(package, []).push(id) }
  }

  var from_package = copy routes
  for package, submodules in namesakes {
    from_package.roots = [package]
    for id, submodule in load_order.first_routes(from_package, submodules) {
      hazards[id] = :replaces(submodule)
    }
  }

  hazards
}

fn has_private_name(site: Import) -> Bool {
  dotted.is_private(site.written.module)
    or (site.written.form is :member(name) and dotted.is_private(name))
}
