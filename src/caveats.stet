// Says where the projected savings rest on something that the planner couldn't see.
import ./advice { Advice, Marks }
import ./callbacks
import ./dotted
import ./report

pub fn lines(advice: Advice, marks: Marks) -> List<Text> {
  notes = overruled(advice)
    + unrecorded(advice)
    + possible_callbacks(advice, marks)
    + unread_libraries(advice)
    + unmeasured(advice)
    + computed_imports(advice)
    + odd_files(advice)
    + left_out(advice)
  if notes.is_empty() { [] } else { ["", "Notes:"] + notes.map(note => "  - {note}") }
}

fn overruled(advice: Advice) -> List<Text> {
  // A property's getter and setter share a name.
  names =
    Set.of(advice.evidence.startup.overruled.map(code => advice.evidence.project.full_name(code)))
  if names.is_empty() { return [] }
  ["These ran during startup, though --after-startup names them: {some_of(names.keys())}."]
}

fn unrecorded(advice: Advice) -> List<Text> {
  shown = advice.evidence.startup.record.loaded
  if shown.is_empty() { return [] }
  var guessed = List<Text>()
  for id, is_loaded in advice.plan.routes.loaded(Set()) {
    module = advice.evidence.project.modules[id]
    if is_loaded and module.path is not none and not shown.has(id) { guessed.push(module.name) }
  }

  if guessed.is_empty() { return [] }
  ["The record doesn't show these loading, so their functions are guessed: {some_of(guessed)}."]
}

fn possible_callbacks(advice: Advice, marks: Marks) -> List<Text> {
  functions = callbacks.in_the_way(advice)
  if functions.is_empty() { return [] }
  named = Marks { ..marks, after_startup: marks.after_startup + functions }
  hopeful = Advice(advice.evidence.project, named, advice.plan.min_saving)
  more = hopeful.plan.saved_micros() - advice.plan.saved_micros()
  if more <= 0 or more < advice.plan.min_saving { return [] }
  [
    "Up to {report.ms(more)} more can be saved if these functions only run later: "
      + "{functions.sorted().join(", ")}. Name those that do with --after-startup.",
  ]
}

fn unread_libraries(advice: Advice) -> List<Text> {
  project = advice.evidence.project
  plan = advice.plan
  saved = plan.steps.flat_map(step => step.saved)
  at_risk = saved.sum(id => if project.modules[id].path is none { plan.times[id] } else { 0 })

  // What Python itself loads came too early to import anything that's saved.
  var python = copy plan.routes
  python.roots.retain(id => project.modules[id].path is none)
  is_preloaded = python.loaded(Set())

  own = Set.of(project.modules.flat_map(module => if module.path is none {
    []
  } else {
    dotted.lineage(module.name)
  }))

  var unread = Set<Text>()
  for id, is_loaded in plan.routes.loaded(plan.moved) {
    module = project.modules[id]
    if is_loaded and not is_preloaded[id] and module.is_unread() and not own.has(module.name) {
      unread.add(module.name.cut('.').0)
    }
  }

  if at_risk == 0 or unread.is_empty() { return [] }
  [
    "{report.ms(at_risk)} of the saving is in libraries. It assumes that they aren't also imported by "
      + "{some_of(unread.keys())}, whose source wasn't read (see --library).",
  ]
}

fn unmeasured(advice: Advice) -> List<Text> {
  project = advice.evidence.project
  var missing = List<Text>()
  for id, is_loaded in advice.plan.routes.loaded(Set()) {
    module = project.modules[id]
    if is_loaded and module.micros is none and id != project.entry and not module.is_built_in() {
      missing.push(module.name)
    }
  }

  if missing.is_empty() {
    []
  } else {
    ["No time was measured for {some_of(missing)}, so none is counted."]
  }
}

fn computed_imports(advice: Advice) -> List<Text> {
  project = advice.evidence.project
  open_ended = project.imports.filter(site => {
    site.written.form is :computed
      and site.from.is_empty()
      and advice.evidence.startup.runs(site.code())
  })

  open_ended.map(site => {
    "{report.place(project, site.module, site.written.line)} imports a computed name. "
      + "It's taken to load any of the project's modules, and no library."
  })
}

fn odd_files(advice: Advice) -> List<Text> {
  project = advice.evidence.project
  var notes = project.modules.filter_map(module => "Skipped {try module.problem}.")
  if project.find("__init__") is not none {
    notes.push("SOURCE has an __init__.py. If it's a package, give the folder above it instead.")
  }

  notes
}

fn left_out(advice: Advice) -> List<Text> {
  plan = advice.plan
  more = plan.untrimmed.micros - plan.saved_micros()
  if more == 0 { return [] }
  imports = (plan.untrimmed.moves - plan.moved.size).with_noun("more import", "more imports")
  ["Without --min-saving, {imports} would move, and save {report.ms(more)} more."]
}

const max_names_shown = 8

fn some_of(names: [Text]) -> Text {
  shown = names.sorted().first_items(max_names_shown).join(", ")
  if names.size <= max_names_shown {
    shown
  } else {
    "{shown} and {names.size - max_names_shown} more"
  }
}
