// Finds the code that loading a module plainly calls. A wide pattern may match it by mistake, so
// this is what outranks --after-startup. It also outranks a record that doesn't list it.
import graph
import ./classes { constructor_names, look_up, look_up_after, with_ancestors }
import ./dotted
import ./names { Names, is_class }
import ./outline { Reference, SelfCall }
import ./project { Code }
import ./routes { ModuleId }

data Call { callee: Code, stage: Stage }

// How a call was reached.
type Stage =
  | loading            // From a module's top level, by way of functions alone.
  | constructing       // By way of a call of a class.
  | on_instance(Code)  // The same, and its `self` is the new instance of this class.

// Returns the modules' top levels, all that they plainly call, and the aliases that the bases of
// the called classes go by.
pub fn find(names: Names) -> Set<Code> {
  top_levels = List.filled_by(names.project.modules.size, module => Code { module })
  calls = graph.reachable(calls_of(top_levels, :loading), call => calls_in(names, call))
  var found = Set.of(calls.map(call => call.callee))
  for class in found.keys().filter(code => is_class(names, code)) {
    found.extend(with_ancestors(names, class, :exact))
  }

  found
}

fn calls_of(callees: [Code], stage: Stage) -> List<Call> {
  callees.map(callee => Call { callee, stage })
}

fn calls_in(names: Names, call: Call) -> List<Call> {
  code = call.callee
  scope = names.project.scope(code)
  match scope.kind {
    :class_body =>
      calls_of(constructor_names.flat_map(name => look_up(names, [code], name)), :on_instance(code))

    // A member that's a literal stands for what it names, as with `__init__ = setup`.
    :literal => calls_of(
      scope.references.flat_map(each => function_named_by(names, code.module, each)),
      call.stage,
    )
    :module | :main_block | :function => calls_in_body(names, code, call.stage)
  }
}

fn calls_in_body(names: Names, code: Code, stage: Stage) -> List<Call> {
  // A local function shares the `self` of the method around it, and a global one doesn't.
  without_self: Stage = if stage is :on_instance(_) { :constructing } else { stage }
  var calls = List<Call>()
  for body in names.project.with_class_bodies(code) {
    scope = names.project.scope(body)
    for each in scope.references { calls.append(calls_by(names, body, each, without_self)) }
    for each in scope.locals { calls.append(calls_by(names, body, each, stage)) }
  }

  if stage is :on_instance(instance) {
    for each in names.project.scope(code).self_calls {
      calls.append(calls_of(methods_called(names, code, instance, each), stage))
    }
  }

  calls
}

// The calls that one reference makes. Inside a constructor, the reference itself has to be called,
// since a constructor hands on many callbacks, and a pattern is meant to cover those.
fn calls_by(names: Names, caller: Code, reference: Reference, stage: Stage) -> List<Call> {
  if stage is :loading { return calls_while_loading(names, caller, reference) }
  if not reference.is_called { return [] }
  callees = names.named_by(caller.module, reference)
  calls_of(callees.filter(code => names.project.scope(code).kind is not :literal), stage)
}

// Outside a constructor, a function needn't be the callee itself. It counts if its scope calls
// anything of that name, as in `Button(show), menu.show()`, or if a decorator mentions it.
fn calls_while_loading(names: Names, caller: Code, reference: Reference) -> List<Call> {
  // Startup may end partway through the entry's own statements.
  if reference.role is :statement and caller == Code { module: names.project.entry } { return [] }

  made = calls_of(classes.called_by(names, caller.module, reference), :constructing)
  if reference.role is not :decorator
      and not names.project.scope(caller).called.has(reference.last_name()) {
    return made
  }

  found = names.resolve(caller.module, reference).definitions
  made + calls_of(found.filter(code => names.project.scope(code).kind is :function), :loading)
}

fn methods_called(names: Names, caller: Code, instance: Code, call: SelfCall) -> List<Code> {
  own_class = names.project.enclosing_class(caller)
  match call {
    // A subclass can't override a name that's mangled.
    :on_self(name) =>
      look_up(names, [if dotted.is_private(name) { own_class } else { instance }], name)
    :on_super(name, none) => look_up_after(names, instance, own_class, name)
    :on_super(name, some(class)) => names.named_by(caller.module, class)
      .flat_map(passed => look_up_after(names, instance, passed, name))
    :with_self(reference) => {
      family = with_ancestors(names, instance, :exact)
      function_named_by(names, caller.module, reference).filter(callee => {
        holder = Code { ..callee, scope: names.project.scope(callee).parent }
        if is_class(names, holder) {
          family.has(holder)
        } else {
          names.project.scope(callee).kind is :function
        }
      })
    }
  }
}

// What a reference stands for, or the method that it takes from a class, as `Panel.build` does.
fn function_named_by(names: Names, module: ModuleId, reference: Reference) -> List<Code> {
  holder = reference.path[..reference.path.size - 1]
  holders = names.at_end_of(Code { module, scope: reference.owner }, holder)
  names.named_by(module, reference) + look_up(names, holders, reference.last_name())
}
