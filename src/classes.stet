// Answers questions about classes: what they inherit from, and what members they have.
import graph
import ./names { Names, is_class }
import ./outline { Reference }
import ./project { Code }
import ./routes { ModuleId }

// How the name of a base is followed. Each way finds other classes, and plans depend on which.
pub type Following =
  // Only to a class that's named by a global or an import. This is for the methods that may run.
  // Startup's search takes any other base for a library's, which may call them all.
  | direct
  // Also to a function's own class, and through an alias, as after `Base = Reader`. This is for
  // whether a base may find its subclasses. Like `direct`, it takes `Tool.Base` for Tool.
  | aliased
  // The same, but `Tool.Base` is the nested class. This is for what an instance really inherits.
  | exact

// Returns a class, and then all that it inherits from in the project, with any aliases on the way.
pub fn with_ancestors(names: Names, class: Code, following: Following) -> List<Code> {
  claim result.has(class)

  // This runs many times for each class. Families are small, so a list is quicker than a set.
  var family: List<Code> = [class], next = 0
  while next < family.size {
    each = family[next]
    for base in written_bases(names, each, following) {
      for found in follow(names, each, base, following) { family.push_unique(found) }
    }

    next += 1
  }

  family
}

fn written_bases(names: Names, class: Code, following: Following) -> List<read Reference> {
  scope = names.project.scope(class)
  var written = List<read Reference>()
  for base in scope.bases {
    match base {
      :traced(reference) => written.push(reference)
      :local(reference) => if following is not :direct { written.push(reference) }
      :unnamed => {}
    }
  }

  // An alias has its value for a base.
  if scope.kind is :literal and following is not :direct {
    for reference in scope.references { written.push(reference) }
  }

  written
}

// What one of a class's bases may stand for.
fn follow(names: Names, class: Code, base: Reference, following: Following) -> List<Code> {
  if following is :exact { return names.named_by(class.module, base) }
  var found = names.resolve(class.module, base).definitions
  if following is :direct { found.retain(each => is_class(names, each)) }
  found
}

// Whether a class has a base whose name ends so, even by way of the project's own classes.
pub fn inherits_from(endings: [Text], names: Names, class: Code) -> Bool {
  with_ancestors(names, class, :direct).any(each => {
    written_bases(names, each, :direct)
      .any(base => endings.any(ending => base.last_name().ends_with(ending)))
  })
}

// The standard library's base classes that call none of a subclass's ordinary methods.
const inert_bases: List<Text> = [
  "ABC", "Enum", "Exception", "Flag", "Generic", "IntEnum", "IntFlag", "NamedTuple", "Protocol",
  "StrEnum", "TypedDict", "*Error", "*Warning", "dict", "int", "list", "object", "set", "str",
  "tuple",
]

// Whether one of its own bases may be a library's that calls its methods.
pub fn has_unknown_base(names: Names, class: Code) -> Bool {
  names.project.scope(class).bases.any(base => {
    :traced(reference) = base else return true
    follow(names, class, reference, :direct).is_empty()
      and not names.is_among(inert_bases, class.module, reference)
  })
}

// Whether it has a __del__, which may run as Python exits.
pub fn has_finalizer(names: Names, class: Code) -> Bool {
  with_ancestors(names, class, :direct).any(each => names.members(each).has("__del__"))
    or is_stream(names, class)
}

const stream_modules: List<Text> = ["io", "_io", "_pyio"]

const stream_classes: List<Text> = [
  "BufferedIOBase", "BufferedRWPair", "BufferedRandom", "BufferedReader", "BufferedWriter",
  "BytesIO", "FileIO", "IOBase", "RawIOBase", "StringIO", "TextIOBase", "TextIOWrapper",
]

// A stream inherits a __del__, which closes it.
fn is_stream(names: Names, class: Code) -> Bool {
  is_class(names, class) and with_ancestors(names, class, :exact).any(each => {
    written_bases(names, each, :exact).any(base => {
      names.resolve(each.module, base).undefined.any(((module, name)) => {
        stream_modules.has(names.project.modules[module].name) and stream_classes.has(name)
      })
    })
  })
}

// The classes that a reference calls. `Window.create()` calls none.
pub fn called_by(names: Names, module: ModuleId, reference: Reference) -> List<Code> {
  if not reference.is_called { return [] }
  names.named_by(module, reference).filter(code => is_class(names, code))
}

pub const constructor_names: List<Text> = ["__new__", "__init__", "__post_init__"]

// The members that may run once an object has been made.
pub fn later_members(names: Names, holder: Code) -> List<Text> {
  names.members(holder).filter(member => not constructor_names.has(member))
}

// The members that these classes may have under a name, their own or inherited.
pub fn look_up(names: Names, classes: [Code], name: Text) -> List<Code> {
  holders = graph.reachable(classes, class => {
    if overrides(names, class, name) { [] } else { bases_to_search(names, class, name) }
  })

  holders.keys().flat_map(holder => names.own(holder, name))
}

// What `super()` may find beyond a class. With several bases, that may be in a class beside it.
pub fn look_up_after(names: Names, instance: Code, passed: Code, name: Text) -> List<Code> {
  above = with_ancestors(names, passed, :exact)
  beside = with_ancestors(names, instance, :exact)
    .filter(class => not above.has(class) and not with_ancestors(names, class, :exact).has(passed))
  look_up(names, bases_to_search(names, passed, name), name)
    + beside.flat_map(class => names.own(class, name))
}

// Whether a class is sure to have a member of its own, which then hides any that it inherits.
fn overrides(names: Names, class: Code, name: Text) -> Bool {
  names.own(class, name).any(member => not names.project.scope(member).is_conditional)
}

// A class's bases, as far as the first that overrides the name.
fn bases_to_search(names: Names, class: Code, name: Text) -> List<Code> {
  var searched = List<Code>()
  for written in written_bases(names, class, :exact) {
    base = follow(names, class, written, :exact)
    searched.extend(base)
    if not base.is_empty() and base.all(each => overrides(names, each, name)) { break }
  }

  searched
}
