// Decides whether each import can move, and into which functions.
import ./anchors { Anchor }
import ./dotted
import ./hazards { Hazard }
import ./outline { top_level }
import ./project { Code, Import, Project }
import ./read_whole { Reading }
import ./reads { Use }
import ./routes { ImportId, ModuleId }
import ./startup { Startup }

// Why an import has to stay where it is.
pub type Hold =
  | not_top_level
  | star
  | bound_again
  | exported
  | unused
  | needed(Use)
  | leads_to(Anchor)
  | runs_at_exit(Code)  // That function uses it, and imports may no longer work by then.
  | risks(Hazard)
  | tested_by(ImportId)  // That guarded import may load its module.
  | leads_to_tested(ModuleId)  // That module is tested, and it matters how its cycle is entered.
  | between_path_uses(above: Size, below: Size)  // The nearest lines that use sys.path.
  | read_whole(Reading)

pub type Verdict = move_into(List<Code>) | stay(Hold)

// All that the verdicts rest on.
pub data Evidence {
  project: Project,
  startup: Startup,
  uses: List<List<Use>>,  // For each import.
  marked: Set<ModuleId>,  // The modules that have side effects.
  anchored: Map<ImportId, Anchor>,
  hazards: Map<ImportId, Hazard>,
  tested: Map<ModuleId, ImportId>,   // The modules that a fallback depends on, by guarded import.
  ways_in: Map<ImportId, ModuleId>,  // The imports that may decide how a tested cycle is entered.
  read_whole: Map<ModuleId, Reading>,
  at_exit: Set<Code>,  // All that may run as Python exits.
}

// What has to be true of an import that moves into these functions.
pub spec fn Evidence.allows(self, id: Int, functions: [Code]) -> Bool {
  site = @project.imports.get(id) else return false
  uses = @uses.get(id) else return false
  every use in uses {
    can_wait(@project, @startup, use) and functions.has(use.code) and not @at_exit.has(use.code)
  }
    and site.written.scope == top_level
    and not site.written.is_conditional
    and site.written.form is :whole | :member(_)
    and binding_hold(@project, id) is none
    and every module in site.loads { not @marked.has(module) }
    and every held, _ in @anchored { held != id }
    and every held, _ in @hazards { held != id }
    and every module, _ in @tested { module != site.module }
    and every held, _ in @ways_in { held != id }
    and not is_between_path_uses(@project, site)
    and (site.written.form is :whole or every module, _ in @read_whole { module != site.module })
}

spec fn is_between_path_uses(project: Project, site: Import) -> Bool {
  module = project.modules.get(site.module) else return false
  at = (site.written.line, site.written.column)
  (any use in module.outline.path_uses { (use.line, use.column) < at })
    and any use in module.outline.path_uses { (use.line, use.column) > at }
}

pub fn Evidence.verdict(self, id: ImportId) -> Verdict {
  claim if result is :move_into(functions) { @allows(id, functions) }

  // It never moves into startup code, or into code that may run at exit.
  claim if result is :move_into(functions) {
    every code in functions { not @startup.runs(code) and not @at_exit.has(code) }
  }

  // An import only stays for a reason.
  claim every functions: List<Code> {
    if @allows(id, functions) and @uses[id].size > 0 { result is :move_into(_) }
  }

  if @project.imports[id].loads.first_where(module => @marked.has(module)) is some(module) {
    return :stay(:leads_to(Anchor { module, reason: :side_effects }))
  }

  if @anchored.get(id) is some(anchor) { return :stay(:leads_to(anchor)) }
  if binding_hold(@project, id) is some(hold) { return :stay(hold) }
  verdict = by_uses(@project, @startup, @uses[id])

  // These come last, so that they're only given as the reason when there's no other.
  if verdict is :move_into(_) {
    if @use_at_exit(id) is some(code) { return :stay(:runs_at_exit(code)) }
    if @hazards.get(id) is some(hazard) { return :stay(:risks(hazard)) }
    if @tested.get(@project.imports[id].module) is some(guard) { return :stay(:tested_by(guard)) }
    if @ways_in.get(id) is some(module) { return :stay(:leads_to_tested(module)) }
    if path_hold(@project, @project.imports[id]) is some(hold) { return :stay(hold) }
    if @project.imports[id].written.form is :member(_)
        and @read_whole.get(@project.imports[id].module) is some(reading) {
      return :stay(:read_whole(reading))
    }
  }

  verdict
}

pub fn Evidence.use_at_exit(self, id: ImportId) -> Code? {
  @uses[id].last_where(use => @at_exit.has(use.code))?.code
}

fn by_uses(project: Project, startup: Startup, uses: [Use]) -> Verdict {
  // Nothing that a top-level statement, a decorator, a base class or startup needs can move.
  claim (result is :move_into(_))
    == (uses.size > 0 and every use in uses { can_wait(project, startup, use) })

  // No use is left without the import, and no function gets one that it doesn't use.
  claim if result is :move_into(functions) {
    every code: Code {
      functions.has(code) == any use in uses { use.code == code }
    }
  }

  if uses.is_empty() { return :stay(:unused) }

  // A use that no option can postpone is the more helpful one to report.
  fixed = uses.first_where(use => {
    not use.is_direct
      or use.role is :decorator | :base_class
      or project.scope(use.code).kind is not :function
  })

  if (fixed else uses.first_where(use => startup.runs(use.code))) is some(use) {
    return :stay(:needed(use))
  }

  :move_into(Set.of(uses.map(use => use.code)).keys())
}

spec fn can_wait(project: Project, startup: Startup, use: Use) -> Bool {
  module = project.modules.get(use.code.module) else return false
  scope = module.outline.scopes.get(use.code.scope) else return false
  scope.kind == :function
    and use.role != :decorator
    and use.role != :base_class
    and not startup.runs(use.code)
    and use.is_direct
}

// Returns a reason that holds however the name is used.
fn binding_hold(project: Project, id: ImportId) -> Hold? {
  claim if result is none {
    project.imports.get(id) is some(moving)
      and moving.written.scope == top_level
      and not moving.written.is_conditional
      and moving.written.form is :whole | :member(_)
  }

  site = project.imports[id]
  if site.written.scope != top_level or site.written.is_conditional { return :not_top_level }
  name = site.bound_name() else return :star

  module = project.modules[site.module]
  if module.outline.assigned.has(name)
      or module.outline.declared_global.has(name)
      or module.imports.any(other => other != id and may_rebind(project.imports[other], site)) {
    return :bound_again
  }

  // A later import might get another value.
  if site.written.form is :member(member)
      and project.modules[project.named_by(site)].outline.declared_global.has(member) {
    return :bound_again
  }

  // Loading a submodule late would replace what its package has since bound to the same name.
  for loaded in site.loads {
    full_name = project.modules[loaded].name
    if dotted.parent(full_name) == module.name
        and binds_otherwise(project, id, dotted.last(full_name)) {
      return :bound_again
    }
  }

  if module.outline.exported.has(name) { :exported } else { none }
}

// The file may have put a folder on sys.path just for this import.
fn path_hold(project: Project, site: Import) -> Hold? {
  uses = project.modules[site.module].outline.path_uses
  at = (site.written.line, site.written.column)
  above = try uses.filter(use => (use.line, use.column) < at).max_by(use => use.line)?.line
  below = try uses.filter(use => (use.line, use.column) > at).min_by(use => use.line)?.line
  :between_path_uses(above, below)
}

// Whether the module of an import binds a name by anything but that import.
fn binds_otherwise(project: Project, id: ImportId, name: Str) -> Bool {
  module = project.imports[id].module
  project.modules[module].outline.assigned.has(name)
    or project.top_level_imports(module)
      .any(other => other != id and project.imports[other].bound_name() == name)
}

fn may_rebind(other: Import, site: Import) -> Bool {
  if other.written.owner != top_level { return false }
  if other.written.form is :star { return other.written.line >= site.written.line }
  other.bound_name() == site.bound_name()
    and not (other.binds_top_package() and site.binds_top_package())
}
