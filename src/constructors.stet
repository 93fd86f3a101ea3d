// Finds what a call of a class plainly runs: its constructor, and in turn what that calls.
import graph
import ./classes { constructor_names, look_up, look_up_after, with_ancestors }
import ./dotted
import ./names { Names, is_class }
import ./outline { Reference, SelfCall }
import ./project { Code }
import ./routes { ModuleId }

// `instance` is the class of the object that's being made, if that's the callee's `self`.
data Call { callee: Code, instance: Code? }

// Returns all that calling these classes plainly runs, and the aliases that their bases go by.
pub fn run_by(names: Names, called: [Code]) -> List<Code> {
  calls = graph.reachable(calls_of(called, none), call => calls_in(names, call)).keys()
  aliases = calls
    .filter(call => is_class(names, call.callee))
    .flat_map(call => with_ancestors(names, call.callee, :exact).keys())
  calls.map(call => call.callee) + aliases
}

fn calls_of(callees: [Code], instance: Code?) -> List<Call> {
  callees.map(callee => Call { callee, instance })
}

fn calls_in(names: Names, call: Call) -> List<Call> {
  code = call.callee
  scope = names.project.scope(code)
  if scope.kind is :class_body {
    return calls_of(constructor_names.flat_map(name => look_up(names, [code], name)), code)
  }

  // A member that's a literal stands for what it names, as with `__init__ = setup`.
  if scope.kind is :literal {
    targets = scope.references.flat_map(each => function_named_by(names, code.module, each))
    return calls_of(targets, call.instance)
  }

  var globals = List<Code>(), near = List<Code>()
  for body in names.project.with_class_bodies(code) {
    globals.append(callees_of(names, code.module, names.project.scope(body).references))
    near.append(callees_of(names, code.module, names.project.scope(body).locals))
  }

  if call.instance is some(instance) {
    near.append(scope.self_calls.flat_map(each => methods_called(names, code, instance, each)))
  }

  calls_of(globals, none) + calls_of(near, call.instance)
}

fn callees_of(names: Names, module: ModuleId, references: [Reference]) -> List<Code> {
  references
    .filter(reference => reference.is_called)
    .flat_map(reference => names.named_by(module, reference))
    .filter(callee => names.project.scope(callee).kind is not :literal)
}

fn methods_called(names: Names, caller: Code, instance: Code, call: SelfCall) -> List<Code> {
  own_class = names.project.enclosing_class(caller)
  match call {
    // A subclass can't override a name that's mangled.
    :on_self(name) =>
      look_up(names, [if dotted.is_private(name) { own_class } else { instance }], name)
    :on_super(name, none) => look_up_after(names, instance, own_class, name)
    :on_super(name, some(class)) => names.named_by(caller.module, class)
      .flat_map(passed => look_up_after(names, instance, passed, name))
    :with_self(reference) => {
      family = with_ancestors(names, instance, :exact)
      function_named_by(names, caller.module, reference).filter(callee => {
        holder = Code { ..callee, scope: names.project.scope(callee).parent }
        if is_class(names, holder) {
          family.has(holder)
        } else {
          names.project.scope(callee).kind is :function
        }
      })
    }
  }
}

// The same, or the method that it takes from a class, as `Panel.build` does.
fn function_named_by(names: Names, module: ModuleId, reference: Reference) -> List<Code> {
  holder = reference.path[..reference.path.size - 1]
  holders = names.at_end_of(Code { module, scope: reference.owner }, holder)
  names.named_by(module, reference) + look_up(names, holders, reference.last_name())
}
