part of startup

proof fn finds_method(
  names: Names,
  finished: Search,
  startup: Startup,
  holder: Code,
  member: Text,
) {
  require finished.is_finished(names)
  require identical(startup.causes, finished.causes), startup.may_call(names, holder, member)
  claim finished.has_mentioned(names, holder, member)

  prove is_dunder(member)
    or (finished.known.has(:is_named(member)) and not member.ends_with(any_name))
  prove is_dunder(member) or finished.is_settled(names, :is_named(member))
  prove every class: Code {
    if startup.uses_class(names, class) and with_ancestors(names, class, :direct).has(holder) {
      finished.tracks(names, holder, member)
    }
  } by {
    prove finished.known.has(:is_in_use(class))
    prove finished.is_settled(names, :is_in_use(class))
  }
}

proof fn finds_all(names: Names, finished: Search, startup: Startup) {
  require finished.is_finished(names)
  require identical(startup.causes, finished.causes),
    identical(startup.postponed, finished.excluded)
  require every root in names.project.roots { finished.will_run(Code { module: root }) }
  claim startup.is_complete(names) and startup.has_methods(names)

  prove every code: Code {
    if finished.will_run(code) { startup.covers(code) }
  }

  prove every holder: Code {
    every member: Text {
      if startup.may_call(names, holder, member) { finished.has_mentioned(names, holder, member) }
    }
  } by {
    finds_method(names, finished, startup, holder, member)
  }
}
