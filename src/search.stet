// Searches for the code that may run once some other code does.
//
// It errs toward "may". A function counts as soon as running code mentions it, since whoever is
// given a callback may call it at once. A method counts once its class is in use, and running code
// names that attribute of any object.
part proofs/search

import ./classes { has_unknown_base, inherits_from, with_ancestors }
import ./dotted
import ./names { Names, Trace, is_class }
import ./outline { any_name, top_level }
import ./project { Code, Project }
import ./record { Record }
import ./startup_rules {
  defines_and_runs, imports, is_callable, is_class_body, is_dunder, is_import_of, leads_to,
  mentions, mentions_class, names_attribute,
}

// The standard library's decorators that don't call what they decorate.
const inert_decorators: List<Text> = [
  "abstractmethod", "asynccontextmanager", "cache", "cached_property", "classmethod",
  "contextmanager", "dataclass", "deleter", "final", "getter", "lru_cache", "overload", "override",
  "property", "runtime_checkable", "setter", "singledispatch", "staticmethod", "total_ordering",
]

// These run when a subclass is defined, or a name is looked up in a module.
const class_hooks: List<Text> = ["__class_getitem__", "__init_subclass__"]

const module_hooks: List<Text> = ["__dir__", "__getattr__"]

const enum_bases: List<Text> = ["Enum", "Flag"]

const enum_hooks: List<Text> = ["_generate_next_value_", "_missing_"]

pub type Fact =
  | runs(Code)
  | is_in_use(Code)  // Running code has this class or module as a value.
  | is_named(Text)   // Running code names this attribute.
  | is_open(Code)    // Any method may be called on an instance of this class.

pub type Search {
  pub readonly excluded: Set<Code>,
  pub readonly known: Set<Fact> = Set(),
  queue: Deque<(Fact, Code)> = Deque(),  // The facts to follow, each with the code that led to it.
  waiting: Map<Text, List<Code>> = Map(),  // What's in use, under each member that isn't named yet.
  in_use: List<Code> = [],
  named_starts: List<Text> = [],  // As "visit_" is for `getattr(x, "visit_" + kind)`.
  unfound_subclasses: List<Code> = [],
  // Each scope that may run, and the first one found to lead to it.
  pub readonly causes: Map<Code, Code> = Map(),
}

// The search never goes into the excluded code.
pub fn Search.new(take excluded: Set<Code> = Set()) -> Search { Search { excluded } }

// Returns all the code that may run once `starts` do.
pub fn reached_from(names: Names, starts: [Code], take excluded: Set<Code>) -> Set<Code> {
  var search = Search(excluded)
  search.start_from(names, starts)
  search.found()
}

pub fn Search.add(edit self, take fact: Fact, cause: Code) {
  claim @adds_to(old self)
  claim if fact is :runs(code) { @will_run(code) } else { @known.has(fact) }

  if @known.has(fact) or (fact is :runs(code) and @excluded.has(code)) { return }
  @known.add(fact)
  @queue.push_back((fact, cause))
}

// Searches from all that Python itself loads, and all that the record shows.
pub fn Search.complete(names: Names, record: Record, excluded: Set<Code>) -> Search {
  claim result.is_finished(names)
  claim identical(result.excluded, excluded)
  claim every root in names.project.roots { result.will_run(Code { module: root }) }
  claim every code in record.listed { result.causes.has(code) or excluded.has(code) }

  var search = Search(excluded)
  search.start_from(names, names.project.roots.map(module => Code { module }))
  prove every root in names.project.roots { search.will_run(Code { module: root }) }

  // The record comes last, so that a chain follows the source's calls wherever there are any.
  shown = record.loaded.keys().flat_map(module => names.project.with_packages(module))
  search.start_from(names, shown.map(module => Code { module }))
  search.start_from(names, record.listed.keys())

  search
}

// Follows all that this code leads to. If nothing has led to it yet, it's its own cause.
fn Search.start_from(edit self, names: Names, starts: [Code]) {
  proved require @has_followed_all(names)
  claim @has_followed_all(names) and identical(@excluded, old @excluded) and @queue.is_empty()
  claim every fact in old @known { @known.has(fact) }
  claim every code in starts { @will_run(code) }

  for code in starts {
    invariant @adds_to(old self)

    @add(:runs(code), code)
  }

  proof keeps_its_ground(names, old self, self)
  while not @queue.is_empty() {
    invariant every code in starts { @will_run(code) }

    _ = @follow_next(names)
  }
}

// The code that it has found able to run.
pub fn Search.found(self) -> Set<Code> { Set.of(@causes.keys()) }

// Follows the next fact, if there is one, and returns it with the code that led to it.
pub fn Search.follow_next(edit self, names: Names) -> (Fact, Code)? {
  claim if (old self).has_followed_all(names) { @has_followed_all(names) }
  claim identical(@excluded, old @excluded)
  claim every fact in old @known { @known.has(fact) }

  (fact, cause) = try @queue.pop_front()
  if fact is :runs(code) { @causes[code] = cause }
  spec taken = self
  @follow(names, fact, cause)
  prove if (old self).has_followed_all(names) {
    every other: Fact {
      other == fact or taken.is_pending(other) or taken.is_settled(names, other)
    }
  }

  prove if (old self).has_followed_all(names) {
    every code, _ in taken.causes { fact == :runs(code) or taken.has_followed(names, code) }
  }

  proof keeps_its_ground(names, taken, self)
  (fact, cause)
}

fn Search.follow(edit self, names: Names, fact: Fact, cause: Code) {
  claim @advances(names, old self)
  claim if fact is :runs(code) { @has_followed(names, code) } else { @is_settled(names, fact) }

  match fact {
    :runs(code) => @run(names, code)
    :is_in_use(code) => {
      @in_use.push(code)
      @use_members(names, code, cause)
    }
    :is_open(class) => for code in @in_use.filter(
      each => with_ancestors(names, each, :direct).has(class)
    ) {
      spec before = self
      @use_members(names, code, cause)
      proof advances_twice(names, old self, before, self)
    }
    :is_named(attribute) => @use_attribute(names, attribute, cause)
  }
}

fn Search.use_attribute(edit self, names: Names, attribute: Text, cause: Code) {
  claim @advances(names, old self) and @is_settled(names, :is_named(attribute))

  if attribute == "__subclasses__" {
    for class in @unfound_subclasses.split_off(0) { @add(:is_in_use(class), cause) }
  }

  start = attribute.strip_suffix(any_name) else return @stop_waiting(names, attribute, cause)
  @named_starts.push(start)
  for member in @waiting.keys().filter(member => member.starts_with(start)) {
    spec before = self
    @stop_waiting(names, member, cause)
    proof advances_twice(names, old self, before, self)
  }
}

fn Search.stop_waiting(edit self, names: Names, member: Text, cause: Code) {
  claim @advances(names, old self) and not @waiting.has(member)

  holders = @waiting.swap_remove(member) else return
  spec removed = self
  for at, holder in holders {
    invariant @adds_to(removed)
    invariant every done in holders[..at] { @has_mentioned(names, done, member) }

    @mention(names, names.trace(holder, [member]), cause)
  }
}

fn Search.run(edit self, names: Names, code: Code) {
  claim @adds_to(old self)
  claim @has_followed(names, code)

  @run_imports(names.project, code)
  @run_references(names, code)
  @run_definitions(names, code)
}

fn Search.run_imports(edit self, project: Project, code: Code) {
  claim @adds_to(old self)
  claim every next: Code {
    if imports(project, code, next) { @will_run(next) }
  }

  module = project.modules[code.module]
  for at, id in module.imports {
    invariant every done in module.imports[..at] {
      every next: Code {
        if is_import_of(project, done, code, next) { @will_run(next) }
      }
    }

    site = project.imports[id]
    if site.code() != code { continue }
    spec before = self
    for count, loaded in site.loads {
      invariant @adds_to(before)
      invariant every done in site.loads[..count] { @will_run(Code { module: done }) }

      @add(:runs(Code { module: loaded }), code)
      if site.is_call() { @add(:is_in_use(Code { module: loaded }), code) }
    }
  }

  if code.scope == top_level {
    for loaded in module.unwritten_loads() { @add(:runs(Code { module: loaded }), code) }
  }
}

fn Search.run_references(edit self, names: Names, code: Code) {
  claim @adds_to(old self)
  claim @has_followed_references(names, code)

  scope = names.project.scope(code)
  for at, attribute in scope.attributes {
    invariant @adds_to(old self) and @has_named(scope.attributes[..at])

    @add(:is_named(attribute), code)
  }

  if scope.reflects_on_self { @add(:is_open(names.project.enclosing_class(code)), code) }
  for at, reference in scope.references {
    invariant @adds_to(old self) and @has_named(scope.attributes)
    invariant every done in scope.references[..at] {
      @has_followed_trace(names, names.resolve(code.module, done), done.is_type)
    }

    var trace = names.resolve(code.module, reference)
    if reference.is_type { trace.definitions.retain(each => not is_class(names, each)) }
    @mention(names, trace, code)
  }
}

fn Search.run_definitions(edit self, names: Names, code: Code) {
  claim @adds_to(old self)
  claim every next: Code {
    if defines_and_runs(names.project, code, next) { @will_run(next) }
  }

  scopes = names.project.modules[code.module].outline.scopes
  for id in code.scope + 1..scopes.size {
    invariant every next: Code {
      if next.scope < id and defines_and_runs(names.project, code, next) { @will_run(next) }
    }

    if scopes[id].parent == code.scope { @define(names, Code { ..code, scope: id }, code) }
  }
}

fn Search.name_attributes(edit self, trace: Trace, cause: Code) {
  claim @adds_to(old self) and @has_named(trace.attributes)

  for attribute in trace.attributes {
    if attribute != any_name { @add(:is_named(attribute), cause) }
  }
}

fn Search.is_named(self, member: Str) -> Bool {
  @known.has(:is_named(member)) or @named_starts.any(start => member.starts_with(start))
}

pub fn Search.mention(edit self, names: Names, trace: Trace, cause: Code) {
  claim @adds_to(old self)
  claim @has_followed_trace(names, trace, false)

  @name_attributes(trace, cause)
  spec named = self
  for module in trace.modules { @add(:is_in_use(Code { module }), cause) }

  for at, code in trace.definitions {
    invariant @adds_to(named)
    invariant every done in trace.definitions[..at] {
      if is_class_body(names.project, done) {
        @known.has(:is_in_use(done))
      } else {
        @will_run(done)
      }
    }

    @add(if is_class(names, code) { :is_in_use(code) } else { :runs(code) }, cause)
  }
}

// Follows what comes of a definition alone, even if nothing mentions it.
fn Search.define(edit self, names: Names, code: Code, parent: Code) {
  claim @adds_to(old self)
  claim if defines_and_runs(names.project, parent, code) { @will_run(code) }

  scope = names.project.scope(code)

  // Locals aren't traced, so what a function defines is taken to be used.
  is_handed_out = names.project.scope(parent).kind is :function
    or not scope.decorators.all(
      decorator => decorator is some(named) and names.is_among(inert_decorators, code.module, named)
    )

  match scope.kind {
    :module => panic("a module isn't inside another scope")
    :main_block => if code.module == names.project.entry { @add(:runs(code), parent) }

    :literal => {
      // Reading an attribute may run a property.
      for reference in scope.references {
        @name_attributes(names.resolve(code.module, reference), parent)
      }

      // These hand out their values by position.
      if inherits_from(enum_bases + ["NamedTuple"], names, parent) { @add(:runs(code), parent) }
    }
    :class_body => {
      @add(:runs(code), parent)
      family = with_ancestors(names, code, :aliased)
      is_subclass = family.size > 1
      is_found = family.any(each => names.project.scope(each).tracks_subclasses)
        or (is_subclass and @known.has(:is_named("__subclasses__")))

      // An enum's members are made as it's defined.
      if is_handed_out or inherits_from(enum_bases, names, code) or is_found {
        @add(:is_in_use(code), parent)
      } else if is_subclass {
        @unfound_subclasses.push(code)
      }
    }
    :function => {
      hooks = if is_class(names, parent) { class_hooks } else { module_hooks }
      name = dotted.last(scope.name)
      is_hook =
        hooks.has(name) or (enum_hooks.has(name) and inherits_from(enum_bases, names, parent))
      if is_handed_out or is_hook { @add(:runs(code), parent) }
    }
  }
}

fn Search.use_members(edit self, names: Names, code: Code, cause: Code) {
  claim @advances(names, old self) and @is_settled(names, :is_in_use(code))

  for module in names.star_sources(code) { @add(:is_in_use(Code { module }), cause) }

  // A library's base class may call any method, as a toolkit calls paintEvent.
  family = with_ancestors(names, code, :direct)
  is_open = family.any(each => @known.has(:is_open(each)) or has_unknown_base(names, each))
  for at, holder in family {
    invariant @advances(names, old self) and @tracks_all(names, family[..at])

    spec before = self
    @use_own_members(names, holder, is_open, cause)
    proof still_tracks_all(names, before, self, family[..at])
    proof advances_twice(names, old self, before, self)
  }
}

fn Search.use_own_members(edit self, names: Names, holder: Code, is_open: Bool, cause: Code) {
  claim @advances(names, old self) and @tracks_members(names, holder)

  // This also follows a base that's an alias, as after `Base = Reader`.
  for base in names.project.scope(holder).bases {
    if base is :traced(reference) {
      @mention(names, names.resolve(holder.module, reference), cause)
    }
  }

  spec mentioned = self
  @track_members(names, holder, names.members(holder), is_open, cause)
  proof advances_twice(names, old self, mentioned, self)
}

// Follows an instance that was made before the search began. Its constructor has run, so only its
// later members count, and a library's base class isn't taken to call them.
pub fn Search.use_instance(edit self, names: Names, class: Code, cause: Code) {
  @in_use.push(class)
  for holder in with_ancestors(names, class, :exact) {
    @track_members(
      names,
      holder,
      classes.later_members(names, holder),
      is_open: false,
      cause: cause,
    )
  }
}

// Makes the later members of a class or a module wait to be named, though it isn't in use. This has
// to come before any fact is followed, or a name that was already met would be missed.
pub fn Search.watch_members(edit self, names: Names, holder: Code) {
  for member in classes.later_members(names, holder) { @wait(holder, member) }
}

fn Search.wait(edit self, holder: Code, member: Text) {
  @waiting.get_or_insert(member, []).push(holder)
}

// A member may run at once if it's a special one or has been named. Any other waits until it is.
fn Search.track_members(
  edit self,
  names: Names,
  holder: Code,
  members: [Text],
  is_open: Bool,
  cause: Code,
) {
  claim @advances(names, old self)
  claim every member in members { @tracks(names, holder, member) }

  for at, member in members {
    invariant every done in members[..at] { @tracks(names, holder, done) }

    spec before = self
    if is_open or dotted.is_special(member) or @is_named(member) {
      @mention(names, names.trace(holder, [member]), cause)
    } else {
      @wait(holder, member)
      prove @waits(holder, member)
    }

    prove @advances(names, before)
    prove every done in members[..at] { @tracks(names, holder, done) } by {
      still_tracks(names, before, self, holder, done)
    }

    proof advances_twice(names, old self, before, self)
  }
}
