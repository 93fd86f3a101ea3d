// Works out which code may run during startup. A search of the source guesses, and --after-startup
// and a record of a real run correct those guesses.
part proofs/startup

import ./classes { with_ancestors }
import ./logged_loads { LoggedLoads, may_import_by_call }
import ./names { Names }
import ./outline { any_name, top_level }
import ./patterns { is_named_by }
import ./plain_calls
import ./plugins
import ./project { Code, Project }
import ./record { Record }
import ./routes { ModuleId }
import ./search { Search }
import ./startup_rules { is_callable, is_dunder, leads_to, mentions_class, names_attribute }

pub type Startup {
  causes: Map<Code, Code>,  // Each scope that may run, and the first one found to lead to it.
  pub readonly postponed: Set<Code>,  // What --after-startup or the record rules out.
  pub readonly overruled: Set<Code>,  // What --after-startup names, though the record lists it.
  pub readonly record: Record,
  pub readonly plugins: List<ModuleId>,  // These load at some point, by no route in the source.
  pub readonly log: LoggedLoads,
}

// `after_startup` has wildcard patterns for the functions that the user says only run later.
pub fn Startup.new(names: Names, after_startup: [Text], record: Record = Record {}) -> Startup {
  claim if succeeds { result.is_complete(names) and result.has_methods(names) }

  // Only a function or a literal that the user named, or that the record rules out, is left out.
  claim if succeeds {
    every code in result.postponed {
      is_named_by(after_startup, names.project, code) or record.rules_out(names.project, code)
    }
  }

  // A listed function is startup code, whatever the patterns are.
  claim if succeeds {
    identical(result.record, record) and every code in record.listed { result.runs(code) }
  }

  claim if succeeds { result.trusts_log(names.project) }

  // Only a record adds a plugin.
  claim if succeeds and record.loaded.is_empty() { result.plugins.is_empty() }

  named = patterns.matching(names.project, after_startup)
  searched = Search.complete(names, record, left_out(names, named, record))
  spec finished = searched
  running = searched.found()
  log = LoggedLoads(names.project, running)
  unrouted = plugins.find(names.project, record, running, log)
  startup = Startup {
    causes: searched.causes,
    postponed: searched.excluded,
    overruled: named.intersection(record.listed),
    record,
    plugins: unrouted,
    log,
  }

  proof finds_all(names, finished, startup)
  startup
}

// What's named or ruled out, except for what the record lists, or a module plainly calls.
fn left_out(names: Names, named: Set<Code>, record: Record) -> Set<Code> {
  claim every code in result { named.has(code) or record.rules_out(names.project, code) }
  claim every code in record.listed { not result.has(code) }

  later = named.difference(record.listed).union(Set.of(record.unlisted(names.project)))
  if later.is_empty() { later } else { later.difference(plain_calls.find(names)) }
}

pub fn Startup.runs(self, code: Code) -> Bool { @causes.has(code) }

pub fn Startup.scopes(self) -> List<Code> { @causes.keys() }

// The part of startup that may run while a module other than the entry is only partly loaded.
pub fn Startup.while_loading(self, names: Names) -> Set<Code> {
  entry = Code { module: names.project.entry }

  // A listed function that the source shows no call of may have been called at any time.
  starts = @scopes().filter(code => {
    (code.scope == top_level or @causes.get(code) == code) and code != entry
  })

  search.reached_from(names, starts, @postponed.union(Set.of([entry])))
}

// Returns how startup reaches some code, beginning at a module's top level, or at a listed function
// that the source shows no call of.
pub fn Startup.chain_to(self, code: Code) -> List<Code> {
  var chain: List<Code> = [code], at = code
  while at.scope != top_level and @causes.get(at) is some(cause) and cause != at {
    chain.push(cause)
    at = cause
  }

  chain.reversed()
}

// Whether it has all that Python itself loads, and all that startup code plainly leads to.
pub spec fn Startup.is_complete(self, names: Names) -> Bool {
  (every module in names.project.roots { @covers(Code { module }) }) and every code: Code {
    if @runs(code) {
      every next: Code {
        if leads_to(names, code, next) { @covers(next) }
      }
    }
  }
}

// Whether it has each method of a class that startup code mentions, if the method is a special one
// such as __init__, or if startup code names that attribute of anything.
pub spec fn Startup.has_methods(self, names: Names) -> Bool {
  every holder: Code {
    every member: Text {
      if @may_call(names, holder, member) {
        every next in names.trace(holder, [member]).definitions {
          if is_callable(names.project, next) { @covers(next) }
        }
      }
    }
  }
}

// Whether a load in the log is only doubted if startup itself may call import_module, for a module
// that imports it.
pub spec fn Startup.trusts_log(self, project: Project) -> Bool {
  every id in @log.misplaced { may_import_by_call(project, id, Set.of(@scopes())) }
}

spec fn Startup.may_call(self, names: Names, holder: Code, member: Text) -> Bool {
  (any class: Code {
    @uses_class(names, class) and with_ancestors(names, class, :direct).has(holder)
  })
    and names.members(holder).has(member)
    and (is_dunder(member)
      or any code: Code { @runs(code) and names_attribute(names, code, member) })
}

spec fn Startup.uses_class(self, names: Names, class: Code) -> Bool {
  any code: Code { @runs(code) and mentions_class(names, code, class) }
}

spec fn Startup.covers(self, code: Code) -> Bool { @runs(code) or @postponed.has(code) }
