// Finds the modules that have to load just when they do now.
import ./dotted
import ./load_order
import ./project { Project }
import ./routes { ImportId, ModuleId, Routes }

pub type Reason = | side_effects
pub data Anchor { module: ModuleId, reason: Reason }

pub data UnknownModule { name: Text }

// Marking a package marks everything in it.
pub fn marked_modules(project: Project, names: [Text]) -> Set<ModuleId> {
  for name in names {
    if project.find(name) is none { fail UnknownModule { name } }
  }

  var marked = Set<ModuleId>()
  for id, module in project.modules {
    if names.any(name => dotted.is_within(module.name, name)) { marked.add(id) }
  }

  marked
}

// Returns each import that has to stay for an anchor's sake.
pub fn held_imports(routes: Routes, marked: Set<ModuleId>) -> Map<ImportId, Anchor> {
  var reasons = Map<ModuleId, Reason>()
  for module in marked { reasons[module] = :side_effects }

  var held = Map<ImportId, Anchor>()
  for id, module in load_order.first_routes(routes, reasons.keys()) {
    held[id] = Anchor {
      module,
      reason: reasons.get(module) else panic("only anchors hold imports"),
    }
  }

  held
}
