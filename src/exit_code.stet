// Finds the code that may run as Python exits, when imports may no longer work. No option or record
// has a say in that.
import ./classes
import ./names { Names, is_class }
import ./project { Code }
import ./routes { ModuleId }
import ./search { Search }

// `in_reach` has the modules that code may get hold of without naming them.
pub fn find(names: Names, in_reach: [ModuleId]) -> Set<Code> {
  instances = instances_by_name(names)

  // A registered function's `job.save()` may be any class's method, but a finalizer's is only taken
  // for one of an object that it was found to reach. One search for both would hold more imports.
  var finalizers = ExitSearch { instances }, registered = ExitSearch { instances }
  finalizers.add_finalizers(names)
  registered.add_registered(names, in_reach)
  finalizers.finish(names).union(registered.finish(names))
}

// Startup's search meets each object where it's made. This one begins once the objects exist.
type ExitSearch {
  instances: Map<Text, List<Code>>,  // The classes that each global or attribute may hold one of.
  search: Search = Search(),
  met: Set<Code> = Set(),  // The classes that it has met an instance of.
}

fn instances_by_name(names: Names) -> Map<Text, List<Code>> {
  var instances = Map<Text, List<Code>>()
  for module, each in names.project.modules {
    for instance in each.outline.instances {
      made = classes.called_by(names, module, instance.class)
      instances.get_or_insert(instance.name, []).append(made)
    }
  }

  instances
}

// Adds each class that has a __del__.
fn ExitSearch.add_finalizers(edit self, names: Names) {
  for code in names.project.all_code() {
    if classes.has_finalizer(names, code) { @search.add(:is_in_use(code), code) }
  }
}

// Adds all that's given to atexit.register.
fn ExitSearch.add_registered(edit self, names: Names, in_reach: [ModuleId]) {
  project = names.project
  for module, each in project.modules {
    cause = Code { module }
    for attribute in each.outline.exit_attributes { @search.add(:is_named(attribute), cause) }
    for reference in each.outline.exit_references {
      @meet_variables(names, reference.path, cause)

      // In `register(Store().save)`, the constructor has run long before.
      made = classes.called_by(names, module, reference)
      for class in made { @meet_instance(names, class, cause) }
      if made.is_empty() {
        @search.mention(names, names.resolve(module, reference), cause)
      }
    }
  }

  // It may come by any object, so an attribute that it names may be anything's.
  modules = in_reach.map(module => Code { module })
  for holder in modules + project.all_code().filter(code => is_class(names, code)) {
    @search.watch_members(names, holder)
  }
}

fn ExitSearch.finish(edit self, names: Names) -> Set<Code> {
  while @search.follow_next(names) is some((fact, cause)) {
    match fact {
      :runs(code) => @follow_earlier_work(names, code)
      :is_named(attribute) => @meet_variables(names, [attribute], cause)
      :is_in_use(_) | :is_open(_) => {}
    }
  }

  @search.found()
}

// A function also leads to the objects that it names, to its own `self`, to the wrappers that its
// decorators made, and to what was defined beside it in another function.
fn ExitSearch.follow_earlier_work(edit self, names: Names, code: Code) {
  scope = names.project.scope(code)
  for reference in scope.references { @meet_variables(names, reference.path, code) }
  if scope.kind is not :function { return }

  class = names.project.enclosing_class(code)
  if is_class(names, class) { @meet_instance(names, class, code) }
  for reference in scope.decorators.filter_map(decorator => decorator) + scope.locals {
    @search.mention(names, names.resolve(code.module, reference), code)
  }
}

fn ExitSearch.meet_variables(edit self, names: Names, variables: [Text], cause: Code) {
  for variable in variables {
    held = @instances.get(variable) else continue
    for class in held.filter(class => not @met.has(class)) { @meet_instance(names, class, cause) }
  }
}

fn ExitSearch.meet_instance(edit self, names: Names, class: Code, cause: Code) {
  if @met.add(class) { @search.use_instance(names, class, cause) }
}
