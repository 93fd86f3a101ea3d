part of startup

spec fn are_callables(project: Project, named: [(Text, Code)]) -> Bool {
  every each in named {
    is_callable(project, each.1) and each.0 == project.full_name(each.1)
  }
}

spec fn Search.will_run(self, code: Code) -> Bool { @known.has(:runs(code)) or @excluded.has(code) }

spec fn Search.adds_to(self, earlier: Search) -> Bool {
  identical(@excluded, earlier.excluded)
    and identical(@causes, earlier.causes)
    and every fact in earlier.known { @known.has(fact) }
}

spec fn Search.has_followed(self, names: Names, code: Code) -> Bool {
  every next: Code {
    if leads_to(names, code, next) { @will_run(next) }
  }
}

spec fn Search.has_followed_all(self, names: Names) -> Bool {
  every code, _ in @causes { @has_followed(names, code) }
}
