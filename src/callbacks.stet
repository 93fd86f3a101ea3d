// Suggests functions for --after-startup. The plan never relies on these guesses.
import ./advice { Advice }
import ./dotted
import ./project { Code, Project }

// The functions that hold an import in place, and that startup code mentions but doesn't call.
pub fn in_the_way(advice: Advice) -> List<Text> {
  project = advice.evidence.project
  startup = advice.evidence.startup
  called = Set.of(startup.scopes().flat_map(code => project.scope(code).called))

  var found = Set<Text>()
  for id, verdict in advice.verdicts {
    :stay(:needed(use)) = verdict else continue
    if advice.evidence.use_at_exit(id) is not none { continue }
    chain = startup.chain_to(use.code)

    // A listed function runs whatever is named, so only what comes after it could help.
    last_listed = chain.find_last_where(code => startup.record.listed.has(code)) else 0
    for at in last_listed + 1..chain.size {
      if advice.evidence.at_exit.has(chain[at]) { break }
      if is_callback(project, chain[at], chain[at - 1], called) {
        found.add(project.full_name(chain[at]))
        break
      }
    }
  }

  found.keys()
}

fn is_callback(project: Project, code: Code, cause: Code, called_anywhere: Set<Text>) -> Bool {
  scope = project.scope(code)
  name = dotted.last(scope.name)
  if scope.kind is not :function or name.ends_with("__") { return false }

  // A method's cause may be the code that made the instance, and not its caller.
  is_method = project.scope(Code { ..code, scope: scope.parent }).kind is :class_body
  not if is_method { called_anywhere.has(name) } else { project.scope(cause).called.has(name) }
}
