// Says why each import that's left in startup stays there.
import ./advice { Advice }
import ./anchors { Reason }
import ./hazards { Hazard }
import ./outline { Role, top_level }
import ./project { Code, Project }
import ./read_whole { Reading }
import ./reads { Use }
import ./report
import ./routes { ImportId, ModuleId }
import ./verdicts { Evidence, Hold }

pub fn lines(advice: Advice) -> List<Text> {
  project = advice.evidence.project
  is_loaded = advice.plan.routes.loaded(advice.plan.moved)
  loaders = fixed_loaders(advice, is_loaded)
  min_saving = advice.plan.min_saving
  var staying = List<Text>()
  for id, site in project.imports {
    is_in_startup = is_loaded[site.module] and advice.evidence.startup.runs(site.code())
    if not is_in_startup or advice.plan.moved.has(id) { continue }
    target = site.loads.last() else continue
    why = match advice.verdicts[id] {
      :stay(hold) => hold_text(advice.evidence, id, hold)
      :move_into(_) => match loaders.get(target) {
        some(loader) => "could move, but {loader} loads {project.modules[target].name} anyway"
        none if min_saving > 0 =>
          "could move, but that would save less than {report.ms(min_saving)}"
        none => "could move, but that would save no measured time"
      }
    }

    staying.append(["  {report.locate(project, site)}", "      {why}"])
  }

  if staying.is_empty() { [] } else { ["", "Imports that stay:"] + staying }
}

// For each module, something that loads it by a route that can't move.
fn fixed_loaders(advice: Advice, is_loaded: [Bool]) -> Map<ModuleId, Text> {
  var loaders = Map<ModuleId, Text>()
  for root in advice.evidence.project.roots { loaders[root] = "Python" }
  for from, links in advice.plan.routes.links {
    for link in links {
      can_move = link.by is some(id) and advice.verdicts[id] is :move_into(_)
      if is_loaded[from] and not can_move and not loaders.has(link.to) {
        loaders[link.to] = advice.evidence.project.modules[from].name
      }
    }
  }

  loaders
}

fn hold_text(evidence: Evidence, id: ImportId, hold: Hold) -> Text {
  code = evidence.project.imports[id].code()
  match hold {
    :not_top_level if evidence.project.scope(code).kind is :function =>
      "is in {running_function(evidence, code)}"
    :not_top_level => "is part of another statement"
    :star => "can't go in a function"
    :bound_again => "involves a name that may be bound again"
    :exported => "is listed in __all__"
    :unused => "is never used, so it may be there for its side effects"
    :needed(use) => use_text(evidence, use)
    :leads_to(anchor) =>
      "leads to {evidence.project.modules[anchor.module].name}, which {reason_text(anchor.reason)}"
    :runs_at_exit(function) =>
      "is used in {evidence.project.full_name(function)}, which may run as Python exits"
    :risks(hazard) => hazard_text(evidence.project, hazard)
    :tested_by(guard) => tested_text(evidence, guard)
    :leads_to_tested(module) => {
      guard = evidence.tested.get(module) else panic("only a tested module holds an import so")
      name = evidence.project.modules[module].name
      "leads to {name}, which is in a cycle of imports and {tested_text(evidence, guard)}"
    }
    :between_path_uses(above, below) => {
      places = [above, below].map(line => report.place(evidence.project, code.module, line))
      "comes between the uses of sys.path at {places.join(" and ")}"
    }
    :read_whole(reading) => reading_text(evidence.project, reading)
  }
}

fn hazard_text(project: Project, hazard: Hazard) -> Text {
  match hazard {
    :reads_locals(code) => "is used in {project.full_name(code)}, which reads its own locals"
    :mangles(code) => "is used in {project.full_name(code)}, whose class would mangle its name"
    :is_assigned(code) => "copies a name that's assigned in {project.full_name(code)}"
    :replaces(id) => "leads to {project.modules[id].name}, whose name its package binds too"
    :offered_by(id) =>
      "may be read as an attribute of {project.modules[id].name}, by whatever loads it"
  }
}

fn reading_text(project: Project, reading: Reading) -> Text {
  text = "may be needed where its module is read whole, at "
    + report.place(project, reading.reader, reading.line)
  line = reading.loaded_at else return text
  "{text}, once it's loaded at {report.place(project, reading.reader, line)}"
}

fn tested_text(evidence: Evidence, guard: ImportId) -> Text {
  site = evidence.project.imports[guard]
  place = report.place(evidence.project, site.module, site.written.line)
  "is tested by the guarded import at {place}"
}

table reason_text(reason: Reason) -> Str {
  :side_effects        => "is marked as having side effects"
  :read_without_import => "some code reads without importing it"
  :circular            => "is in a cycle of imports whose order matters"
}

fn use_text(evidence: Evidence, use: Use) -> Text {
  place = report.place(evidence.project, use.code.module, use.line)
  if not use.is_direct {
    return "may be read as an attribute of its module, at {place}"
  }

  match (evidence.project.scope(use.code).kind, use.role) {
    (:function, :statement | :default_value | :annotation) =>
      "is used at {place}, in {running_function(evidence, use.code)}"
    (:class_body, :statement) => "is needed by a class body, at {place}"
    else => "is needed by {role_text(use.role)}, at {place}"
  }
}

table role_text(role: Role) -> Str {
  :statement     => "a top-level statement"
  :decorator     => "a decorator"
  :base_class    => "a base class"
  :default_value => "a default value"
  :annotation    => "an annotation"
}

fn running_function(evidence: Evidence, code: Code) -> Text {
  if evidence.startup.record.listed.has(code) {
    return "{evidence.project.full_name(code)}, which ran during startup"
  }

  scopes = evidence.startup.chain_to(code)
  chain = scopes.filter(each => evidence.project.scope(each).kind is not :main_block).map(each => {
    name = evidence.project.full_name(each)
    if each.scope == top_level { "top level of {name}" } else { name }
  })

  "a function that startup may call: {chain.join(" > ")}"
}
