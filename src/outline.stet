// What one Python file imports, defines and mentions. outline.py answers the port, with Python's
// own ast and symtable modules. It never runs the source.

// A position in an Outline's scopes.
pub type ScopeId = Size
pub const top_level = 0

pub type ScopeKind =
  | module
  | main_block  // The body of `if __name__ == "__main__":`.
  | literal     // A global's or a class's assignment with no call, as in `READERS = [png]`.
  | class_body
  | function

pub type Role = statement | decorator | base_class | default_value | annotation

// This stands for a name that's computed, as in `getattr(module, name)`.
pub const any_name = "*"

pub type NamePath = List<Text> where it.size > 0

// A read of a global or an imported name, with the attributes after it. `owner` binds that name.
pub data Reference {
  owner: ScopeId,
  path: NamePath,
  line: Size,
  role: Role,
  is_type: Bool = false,    // It's used as a type, as by isinstance, so it makes no instance.
  is_stored: Bool = false,  // Its last attribute is assigned or deleted.
  is_called: Bool = false,  // It's called outside a lambda, or is a decorator.
}

pub fn Reference.last_name(self) -> Str { @path[@path.size - 1] }

// A call that's made on `self`, whatever a method names it.
pub type SelfCall =
  | on_self(Text)                            // self.build()
  | on_super(name: Text, class: Reference?)  // super().build(), or super(Window, self).build()
  | with_self(Reference)                     // Panel.build(self)

// A class's base, as it's written.
pub type Base =
  | traced(Reference)  // A global or an imported name. The parent's references leave it out.
  | local(Reference)   // Something that a function around the class defines.
  | unnamed            // Any other expression.

pub data Scope {
  kind: ScopeKind = :module,
  name: Text = "",  // As in Window.open.
  parent: ScopeId = top_level,
  line: Size = 1,
  is_conditional: Bool = false,  // It's defined inside another statement, such as an if.
  references: List<Reference> = [],  // These include those in its lambdas and comprehensions.
  locals: List<Reference> = [],  // Its mentions of what it, or a function around it, defines.
  attributes: List<Text> = [],  // Those that it names outside its references. They may end in *.
  called: List<Text> = [],  // The last name in each of its calls, outside lambdas.
  self_calls: List<SelfCall> = [],
  reflects_on_self: Bool = false,   // It has a `getattr(self, name)`.
  reads_locals: Bool = false,       // It's a function that calls `locals()`, or the like.
  tracks_subclasses: Bool = false,  // It has a metaclass or an `__init_subclass__`.

  decorators: List<Reference?> = [],  // An item is none unless a Reference names it.
  bases: List<Base> = [],
}

pub fn Scope.traced_bases(self) -> List<Reference> {
  @bases.filter_map(base => if base is :traced(reference) { reference } else { none })
}

pub fn Scope.reads(self) -> List<Reference> {
  claim every reference in @references { result.has(reference) }
  claim every base in @bases {
    if base is :traced(reference) { result.has(reference) }
  }

  @traced_bases() + @references
}

pub type Form =
  | whole         // import module
  | member(Text)  // from module import name
  | star          // from module import *
  | called        // import_module("module")
  | computed      // import_module("module" + rest)

pub data Import {
  scope: ScopeId,  // The scope that runs it.
  owner: ScopeId,  // The scope that it binds a name in.
  line: Size,
  column: Size,
  level: Size,  // The number of dots before a relative name.
  module: Text,
  form: Form,
  alias: Text?,
  is_conditional: Bool,  // It's inside another statement, such as an if or a try.
  // It's in a try or a suppress that carries on if a module is missing.
  has_fallback: Bool,
}

// An assignment of a call to a global or an attribute, as in `store = Store()`.
pub data Instance { name: Text, class: Reference }

pub data Position { line: Size, column: Size }

pub data Outline {
  scopes: List<Scope> = [Scope {}],
  imports: List<Import> = [],  // One for each imported name, in order.
  assigned: List<Text> = [],   // The globals that something other than an import binds or deletes.
  declared_global: List<Text> = [],
  exported: List<Text> = [],           // The names in __all__.
  exports_vary: Bool = false,          // It may have only some of them.
  exports_are_computed: Bool = false,  // It may have others too.
  path_uses: List<Position> = [],      // Its mentions of sys.path, outside function bodies.
  // The first line that uses getmembers, vars, dir, __dict__, or getattr with a computed name.
  reflects_at: Size? = none,
  instances: List<Instance> = [],

  // All that's mentioned in what it gives to atexit.register.
  exit_references: List<Reference> = [],
  exit_attributes: List<Text> = [],
} where every id in 1..scopes.size { scopes[id].parent < id }

// Whether a scope runs as its module is imported, with no call.
pub fn Outline.runs_on_import(self, scope: ScopeId) -> Bool {
  var at = scope
  while @scopes[at].kind is :class_body { at = @scopes[at].parent }
  at == top_level
}

// Returns a scope, and the class bodies that run as it does.
pub fn Outline.with_class_bodies(self, scope: ScopeId) -> List<ScopeId> {
  var found = Set.of([scope])

  // All that's inside a scope comes straight after it.
  for id in scope + 1..@scopes.size {
    if @scopes[id].parent < scope { break }
    if @scopes[id].kind is :class_body and found.has(@scopes[id].parent) { found.add(id) }
  }

  found.keys()
}

pub data InvalidSource { line: Size?, reason: Text }

pub port Python {
  outline(source: [u8]) readonly -> Outline fails InvalidSource
}
