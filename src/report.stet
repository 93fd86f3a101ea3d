// Writes the plan for a person to follow.
import ./advice { Advice }
import ./plan { Step }
import ./project { Import, Project }
import ./routes { ImportId, ModuleId }

pub fn plan_lines(advice: Advice) -> List<Text> {
  var lines = summary(advice), numbers = Map<ImportId, Int>(), so_far = 0
  for index, step in advice.plan.steps {
    so_far += step.micros
    what = if step.moves.size == 1 { "1 import" } else { "{step.moves.size} imports together" }
    lines.append([
      "",
      "Step {index + 1}: move {what} to save {ms(step.micros)} ({ms(so_far)} so far)",
    ])
    for id in step.moves {
      number = numbers.size + 1
      numbers[id] = number
      lines.append(move_lines(advice, id, number))
    }

    lines.append(saving_lines(advice, step, numbers))
  }

  lines
}

fn summary(advice: Advice) -> List<Text> {
  plan = advice.plan
  var count = 0, total = 0
  for module, is_loaded in plan.routes.loaded(Set()) {
    if is_loaded {
      count += 1
      total += plan.times[module]
    }
  }

  saved = plan.saved_micros()
  outcome = if plan.untrimmed.moves == 0 {
    "No import that can move would save any of that."
  } else if plan.steps.is_empty() {
    "No step would save {ms(plan.min_saving)} or more."
  } else {
    "Moving {plan.moved.size.with_noun("import", "imports")} saves {ms(saved)}, which leaves {ms(total - saved)}."
  }

  ["Startup loads {count.with_noun("module", "modules")} in {ms(total)}.", outcome]
}

fn move_lines(advice: Advice, id: ImportId, number: Int) -> List<Text> {
  :move_into(functions) = advice.verdicts[id] else panic("an Advice only moves what can move")
  project = advice.evidence.project
  heading = "  [{number}] {locate(project, project.imports[id])}"
  [heading] + functions.map(
    code => "      into {project.scope(code).name} (line {project.scope(code).line})"
  )
}

// Lists a step's modules under the moves that they need, heaviest first.
fn saving_lines(advice: Advice, step: Step, numbers: Map<ImportId, Int>) -> List<Text> {
  var lines = List<Text>()
  for group in heaviest_first(
    advice,
    step.saved.group_by(module => copy advice.plan.needs[module]).values(),
  ) {
    needs = advice.plan.needs[group[0]].map(
      id => numbers.get(id) else panic("a saved module's routes have all moved")
    )
    moves = needs.sorted().map(number => "[{number}]").join(" ")
    lines.push(
      if needs.size == 1 {
        "  Kept out by {moves}:"
      } else {
        "  Kept out only by {moves} together:"
      }
    )

    for row in heaviest_first(
      advice,
      group.group_by(module => row_name(advice.evidence.project, module)).values(),
    ) {
      name = if row.size == 1 {
        advice.evidence.project.modules[row[0]].name
      } else {
        "{row.size} modules of {row_name(advice.evidence.project, row[0])}"
      }

      lines.push("{ms(time_of(advice, row)).pad_start(16)}  {name}")
    }
  }

  lines
}

// A library's modules share a row.
fn row_name(project: Project, id: ModuleId) -> Text {
  module = project.modules[id]
  if module.path is none { module.name.cut('.').0 } else { module.name }
}

fn time_of(advice: Advice, modules: [ModuleId]) -> Int {
  modules.sum(module => advice.plan.times[module])
}

fn heaviest_first(advice: Advice, groups: [List<ModuleId>]) -> List<List<ModuleId>> {
  groups.sorted_by(group => -time_of(advice, group))
}

// As in "app.py:3: import numpy as np".
pub fn locate(project: Project, site: Import) -> Text {
  written = site.written
  module = ".".repeat(written.level) + written.module
  alias = if written.alias is some(name) { " as {name}" } else { "" }
  statement = match written.form {
    :whole => "import {module}{alias}"
    :member(name) => "from {module} import {name}{alias}"
    :star => "from {module} import *"
    :called => "import_module(\"{module}\")"
    :computed => "import_module(\"{module}\" + ...)"
  }

  "{place(project, site.module, written.line)}: {statement}"
}

pub fn place(project: Project, module: ModuleId, line: Size) -> Text {
  "{project.modules[module].path else panic("only a source file has lines")}:{line}"
}

pub fn ms(micros: Int) -> Text { "{micros / 1000}.{(micros % 1000).zero_pad(3)} ms" }

expect ms(0) == "0.000 ms" and ms(12_045) == "12.045 ms"
