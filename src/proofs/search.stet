part of search

pub spec fn Search.will_run(self, code: Code) -> Bool {
  @known.has(:runs(code)) or @excluded.has(code)
}

// A fact is pending until it's taken from the queue.
spec fn Search.is_pending(self, fact: Fact) -> Bool {
  not @known.has(fact) or any item in @queue.items() { item.0 == fact }
}

spec fn Search.knows_more(self, earlier: Search) -> Bool {
  identical(@excluded, earlier.excluded)
    and identical(@causes, earlier.causes)
    and (every fact in earlier.known { @known.has(fact) })
    and every fact: Fact {
      if earlier.is_pending(fact) { @is_pending(fact) }
    }
}

spec fn Search.adds_to(self, earlier: Search) -> Bool {
  @knows_more(earlier) and identical(@waiting, earlier.waiting)
}

pub spec fn Search.has_mentioned(self, names: Names, holder: Code, member: Text) -> Bool {
  every next in names.trace(holder, [member]).definitions {
    if is_callable(names.project, next) { @will_run(next) }
  }
}

spec fn Search.waits(self, holder: Code, member: Text) -> Bool {
  @waiting.get(member) is some(holders) and holders.has(holder)
}

pub spec fn Search.tracks(self, names: Names, holder: Code, member: Text) -> Bool {
  @has_mentioned(names, holder, member) or (@waits(holder, member) and not is_dunder(member))
}

spec fn Search.tracks_members(self, names: Names, holder: Code) -> Bool {
  every member in names.members(holder) { @tracks(names, holder, member) }
}

spec fn Search.tracks_all(self, names: Names, holders: [Code]) -> Bool {
  every holder in holders { @tracks_members(names, holder) }
}

// A member only stops waiting once it's mentioned, and only starts to if it isn't named yet.
spec fn Search.advances(self, names: Names, earlier: Search) -> Bool {
  @knows_more(earlier)
    and (every member, _ in @waiting {
      earlier.waiting.has(member) or not earlier.known.has(:is_named(member))
    })
    and every member: Text {
      every holder: Code {
        if earlier.waits(holder, member) {
          @waits(holder, member) or @has_mentioned(names, holder, member)
        }
      }
    }
}

spec fn Search.has_followed_references(self, names: Names, code: Code) -> Bool {
  (every next: Code {
    if mentions(names, code, next) { @will_run(next) }
  })
    and (every class: Code {
      if mentions_class(names, code, class) { @known.has(:is_in_use(class)) }
    })
    and every member: Text {
      if names_attribute(names, code, member) { @known.has(:is_named(member)) }
    }
}

spec fn Search.has_followed_trace(self, names: Names, trace: Trace, is_type: Bool) -> Bool {
  (every code in trace.definitions {
    if is_callable(names.project, code) { @will_run(code) }
  })
    and (every code in trace.definitions {
      if not is_type and is_class_body(names.project, code) { @known.has(:is_in_use(code)) }
    })
    and @has_named(trace.attributes)
}

spec fn Search.has_named(self, attributes: [Text]) -> Bool {
  every member in attributes { member.ends_with(any_name) or @known.has(:is_named(member)) }
}

spec fn Search.has_followed(self, names: Names, code: Code) -> Bool {
  @has_followed_references(names, code) and every next: Code {
    if leads_to(names, code, next) { @will_run(next) }
  }
}

pub spec fn Search.is_settled(self, names: Names, fact: Fact) -> Bool {
  match fact {
    :runs(code) => @causes.has(code)
    :is_in_use(class) => @tracks_all(names, with_ancestors(names, class, :direct))
    :is_named(member) => member.ends_with(any_name) or not @waiting.has(member)
    :is_open(_) => true
  }
}

spec fn Search.has_followed_all(self, names: Names) -> Bool {
  (every code, _ in @causes { @has_followed(names, code) })
    and every fact: Fact { @is_pending(fact) or @is_settled(names, fact) }
}

pub spec fn Search.is_finished(self, names: Names) -> Bool {
  @queue.is_empty() and @has_followed_all(names)
}

proof fn still_tracks(names: Names, earlier: Search, search: Search, holder: Code, member: Text) {
  require search.advances(names, earlier), earlier.tracks(names, holder, member)
  claim search.tracks(names, holder, member)
}

proof fn still_tracks_all(names: Names, earlier: Search, search: Search, holders: [Code]) {
  require search.advances(names, earlier), earlier.tracks_all(names, holders)
  claim search.tracks_all(names, holders)
}

proof fn keeps_its_ground(names: Names, earlier: Search, search: Search) {
  require search.advances(names, earlier)
  claim every code: Code {
    if earlier.has_followed(names, code) { search.has_followed(names, code) }
  }

  claim every fact in earlier.known {
    if earlier.is_settled(names, fact) { search.is_settled(names, fact) }
  }

  prove every holders: List<Code> {
    if earlier.tracks_all(names, holders) { search.tracks_all(names, holders) }
  } by {
    still_tracks_all(names, earlier, search, holders)
  }
}

proof fn advances_twice(names: Names, first: Search, second: Search, third: Search) {
  require second.advances(names, first), third.advances(names, second)
  claim third.advances(names, first)
}
