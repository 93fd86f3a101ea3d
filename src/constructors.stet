// Finds what a call of a class plainly runs: its constructor, and in turn what that calls.
import graph
import ./dotted
import ./names { Names, is_class }
import ./outline { Reference, SelfCall }
import ./project { Code }
import ./routes { ModuleId }

pub const constructor_names: List<Text> = ["__new__", "__init__", "__post_init__"]

// `instance` is the class of the object that's being made, if that's the callee's `self`.
data Call { callee: Code, instance: Code? }

// The classes that a reference calls. `Window.create()` calls none.
pub fn classes_called(names: Names, module: ModuleId, reference: Reference) -> List<Code> {
  if not reference.is_called { return [] }
  named_by(names, module, reference).filter(code => is_class(names, code))
}

// Returns all that calling these classes plainly runs, and the aliases that their bases go by.
pub fn run_by(names: Names, classes: [Code]) -> List<Code> {
  calls = graph.reachable(calls_of(classes, none), call => calls_in(names, call)).keys()
  aliases = calls
    .filter(call => is_class(names, call.callee))
    .flat_map(call => with_ancestors(names, call.callee).keys())
  calls.map(call => call.callee) + aliases
}

fn calls_of(callees: [Code], instance: Code?) -> List<Call> {
  callees.map(callee => Call { callee, instance })
}

fn calls_in(names: Names, call: Call) -> List<Call> {
  code = call.callee
  scope = names.project.scope(code)
  if scope.kind is :class_body {
    return calls_of(constructor_names.flat_map(name => look_up(names, [code], name)), code)
  }

  // A member that's a literal stands for what it names, as with `__init__ = setup`.
  if scope.kind is :literal {
    targets = scope.references.flat_map(each => function_named_by(names, code.module, each))
    return calls_of(targets, call.instance)
  }

  var globals = List<Code>(), near = List<Code>()
  for body in names.project.with_class_bodies(code) {
    globals.append(callees_of(names, code.module, names.project.scope(body).references))
    near.append(callees_of(names, code.module, names.project.scope(body).locals))
  }

  if call.instance is some(instance) {
    near.append(scope.self_calls.flat_map(each => methods_called(names, code, instance, each)))
  }

  calls_of(globals, none) + calls_of(near, call.instance)
}

fn callees_of(names: Names, module: ModuleId, references: [Reference]) -> List<Code> {
  references
    .filter(reference => reference.is_called)
    .flat_map(reference => named_by(names, module, reference))
    .filter(callee => names.project.scope(callee).kind is not :literal)
}

fn methods_called(names: Names, caller: Code, instance: Code, call: SelfCall) -> List<Code> {
  own_class = names.project.enclosing_class(caller)
  match call {
    // A subclass can't override a name that's mangled.
    :on_self(name) =>
      look_up(names, [if dotted.is_private(name) { own_class } else { instance }], name)
    :on_super(name, none) => look_up_after(names, instance, own_class, name)
    :on_super(name, some(class)) => named_by(names, caller.module, class)
      .flat_map(passed => look_up_after(names, instance, passed, name))
    :with_self(reference) => {
      family = with_ancestors(names, instance)
      function_named_by(names, caller.module, reference).filter(callee => {
        holder = Code { ..callee, scope: names.project.scope(callee).parent }
        if is_class(names, holder) {
          family.has(holder)
        } else {
          names.project.scope(callee).kind is :function
        }
      })
    }
  }
}

fn named_by(names: Names, module: ModuleId, reference: Reference) -> List<Code> {
  at_end_of(names, Code { module, scope: reference.owner }, reference.path)
}

// The same, or the method that it takes from a class, as `Panel.build` does.
fn function_named_by(names: Names, module: ModuleId, reference: Reference) -> List<Code> {
  holder = reference.path[..reference.path.size - 1]
  classes = at_end_of(names, Code { module, scope: reference.owner }, holder)
  named_by(names, module, reference) + look_up(names, classes, reference.last_name())
}

// What a whole dotted name stands for, even a nested class. A trace stops at the first definition.
fn at_end_of(names: Names, within: Code, path: [Text]) -> List<Code> {
  var passed = List<Code>(), found = List<Code>()
  for at, name in path {
    traced = names.trace(within, path[..=at]).definitions
    found = traced.filter(code => not passed.has(code))
      + found.flat_map(outer => own(names, outer, name)).filter(code => is_class(names, code))
    passed = traced
  }

  found
}

fn own(names: Names, holder: Code, name: Text) -> List<Code> {
  names.trace(holder, [name]).definitions
}

// Whether a class is sure to have a member of its own, which then hides any that it inherits.
fn overrides(names: Names, class: Code, name: Text) -> Bool {
  own(names, class, name).any(member => not names.project.scope(member).is_conditional)
}

// The members that these classes may have under a name, their own or inherited.
fn look_up(names: Names, classes: [Code], name: Text) -> List<Code> {
  holders = graph.reachable(classes, class => {
    if overrides(names, class, name) { [] } else { bases_to_search(names, class, name) }
  })

  holders.keys().flat_map(holder => own(names, holder, name))
}

// What `super()` may find beyond a class. With several bases, that may be in a class beside it.
fn look_up_after(names: Names, instance: Code, passed: Code, name: Text) -> List<Code> {
  above = with_ancestors(names, passed)
  beside = with_ancestors(names, instance)
    .keys()
    .filter(class => not above.has(class) and not with_ancestors(names, class).has(passed))
  look_up(names, bases_to_search(names, passed, name), name)
    + beside.flat_map(class => own(names, class, name))
}

// A class's bases, as far as the first that overrides the name.
fn bases_to_search(names: Names, class: Code, name: Text) -> List<Code> {
  var searched = List<Code>()
  for base in bases(names, class) {
    searched.extend(base)
    if not base.is_empty() and base.all(each => overrides(names, each, name)) { break }
  }

  searched
}

pub fn with_ancestors(names: Names, class: Code) -> Set<Code> {
  graph.reachable([class], each => bases(names, each).flat_map(base => base))
}

// What each base may stand for.
fn bases(names: Names, class: Code) -> List<List<Code>> {
  written_bases(names, class).map(base => named_by(names, class.module, base))
}

// An alias, as after `Base = Panel`, has its value for a base.
pub fn written_bases(names: Names, class: Code) -> List<Reference> {
  scope = names.project.scope(class)
  if scope.kind is :literal { scope.references } else { scope.named_bases }
}
