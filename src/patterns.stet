// Finds the functions that --after-startup names.
import glob
import ./project { Code, Project }
import ./startup_rules { is_callable }

// A pattern that matches nothing, and so is probably mistyped.
pub data UnknownFunction { pattern: Text }

pub spec fn is_named_by(patterns: [Text], project: Project, code: Code) -> Bool {
  is_callable(project, code)
    and any pattern in patterns { glob.matches_wildcard(pattern, project.full_name(code)) }
}

pub fn matching(project: Project, patterns: [Text]) -> Set<Code> {
  claim if succeeds {
    every code in result { is_named_by(patterns, project, code) }
  }

  var candidates = List<(Text, Code)>()
  for module, each in project.modules {
    for scope, definition in each.outline.scopes {
      invariant are_callables(project, candidates)

      code = Code { module, scope }
      if definition.kind is :function | :literal {
        candidates.push((project.full_name(code), code))
      }
    }
  }

  var found = Set<Code>()
  for pattern in patterns {
    matches = candidates.filter(((name, _)) => glob.matches_wildcard(pattern, name))
    if matches.is_empty() { fail UnknownFunction { pattern } }
    found.extend(matches.map(((_, code)) => code))
  }

  found
}

spec fn are_callables(project: Project, named: [(Text, Code)]) -> Bool {
  every each in named {
    is_callable(project, each.1) and each.0 == project.full_name(each.1)
  }
}
