// Takes a project through each stage, from its names to a plan.
import ./loading
import ./names { Names }
import ./plan { Micros, Plan }
import ./project { Code, Project }
import ./routes { ImportId }
import ./startup { Startup }
import ./verdicts { Verdict }

// What the user knows, and the source doesn't say.
pub data Marks { after_startup: List<Text> = [] }

pub type Advice {
  pub readonly project: Project,
  pub readonly startup: Startup,
  pub readonly verdicts: List<Verdict>,
  pub readonly plan: Plan,
}
  // The plan moves no import that has to stay.
  claim every step in @plan.steps {
    every id in step.moves { @verdicts.get(id) is some(:move_into(_)) }
  }

pub data Refusal { message: Text }

pub fn Advice.new(project: Project, marks: Marks) -> Advice {
  names = Names(project)
  running = Startup(names, marks.after_startup) catch e {
    fail Refusal { message: "--after-startup {e.pattern} matches no function" }
  }

  // The imports of a module that can't be read might undo any saving.
  for module, each in project.modules {
    if each.problem is some(message) and running.runs(Code { module }) { fail Refusal { message } }
  }

  routes = loading.routes_of(project, running)
  decided = verdicts.decide(names, running)

  // Only measured time is counted.
  times: List<Micros> = project.modules.map(module => module.micros else 0)
  Advice {
    project,
    startup: running,
    plan: Plan(routes, times, movable(decided)),
    verdicts: decided,
  }
}

fn movable(decided: [Verdict]) -> List<ImportId> {
  claim every id in result { decided.get(id) is some(:move_into(_)) }

  var ids = List<ImportId>()
  for id, verdict in decided {
    if verdict is :move_into(_) { ids.push(id) }
  }

  ids
}
