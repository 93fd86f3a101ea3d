// Follows a dotted name through imports, to whatever it may stand for.
import glob
import ./dotted
import ./outline { Reference, any_name, top_level }
import ./project { Code, Import, Project }
import ./routes { ImportId, ModuleId }

// Everything that binds one name in one scope.
data Bindings { definitions: List<Code> = [], imports: List<ImportId> = [] }
data Namespace { bindings: Map<Text, Bindings> = Map(), star_sources: List<ModuleId> = [] }

pub type Names { pub readonly project: Project, namespaces: List<List<Namespace>> }

pub data Trace {
  definitions: List<Code> = [],  // The functions, classes and literals that it may stand for.
  modules: List<ModuleId> = [],  // The modules that it may stand for.
  own_imports: List<ImportId> = [],  // The imports that bind its first name.
  other_imports: List<ImportId> = [],  // The imports that it goes through after those.
  attributes: List<Text> = [],  // Its last names, which aren't a module's members.
  unimported: List<ModuleId> = [],  // The submodules that it reads, which none of those loads.
  undefined: List<(ModuleId, Text)> = [],  // The names that it seeks in a module with no source.
}

pub fn Trace.imports(self) -> List<ImportId> { @own_imports + @other_imports }

// A path that's still to be looked up, in a scope's namespace.
data Lookup { within: Code, path: List<Text> }

pub fn Names.new(take project: Project) -> Names {
  claim identical(result.project, project)

  var namespaces =
    project.modules.map(module => List.filled(module.outline.scopes.size, Namespace {}))
  for module, each in project.modules {
    for scope, definition in each.outline.scopes {
      if definition.kind is :module | :main_block { continue }
      is_global = each.outline.scopes[definition.parent].kind is :main_block
      owner = if is_global { top_level } else { definition.parent }
      edit bindings = namespaces[module][owner].bindings
      bindings.get_or_insert(dotted.last(definition.name), Bindings {}).definitions
        .push(Code { module, scope })
    }

    // Loading a module makes it an attribute of its package.
    if project.find(dotted.parent(each.name)) is some(package) {
      _ = namespaces[package][top_level].bindings.get_or_insert(dotted.last(each.name), Bindings {})
    }
  }

  for id, site in project.imports {
    edit namespace = namespaces[site.module][site.written.owner]
    if site.bound_name() is some(name) {
      namespace.bindings.get_or_insert(name, Bindings {}).imports.push(id)
    } else if site.written.form is :star and project.find(site.from) is some(source) {
      namespace.star_sources.push(source)
    }
  }

  Names { project, namespaces }
}

pub fn Names.members(self, code: Code) -> List<Text> { @namespace(code).bindings.keys() }
pub fn Names.star_sources(self, code: Code) -> [ModuleId] { @namespace(code).star_sources }

pub fn is_class(names: Names, code: Code) -> Bool { names.project.scope(code).kind is :class_body }

pub fn Names.resolve(self, module: ModuleId, reference: Reference) -> Trace {
  @trace(Code { module, scope: reference.owner }, reference.path, line: reference.line)
}

// `loaded` has any modules that the reader loads for itself, and `line` is where it reads the name.
pub fn Names.trace(
  self,
  within: Code,
  path: [Text],
  loaded: [ModuleId] = [],
  line: Size? = none,
) -> Trace {
  var found = Trace {}, lookups: List<Lookup> = [Lookup { within, path }], next = 0
  while next < lookups.size {
    // Imports can form a cycle, so no lookup is made twice.
    for lookup in @look_up(lookups[next], next == 0, line, edit found) {
      lookups.push_unique(lookup)
    }

    next += 1
  }

  // A submodule may be there because of another import in this module, or one in its package.
  for submodule in found.unimported.split_off(0) {
    if loaded.has(submodule) or @loads(found, submodule) { continue }
    package = @project.find(dotted.parent(@project.modules[submodule].name))
      else panic("a submodule has a package")
    nearby = @project.top_level_imports(package) + @project.top_level_imports(within.module)
    found.other_imports.extend(nearby.filter(id => @project.imports[id].loads.has(submodule)))
    if not @loads(found, submodule) { found.unimported.push(submodule) }
  }

  found
}

// What a scope itself has under a name.
pub fn Names.own(self, holder: Code, name: Text) -> List<Code> {
  @trace(holder, [name]).definitions
}

// What a whole dotted name stands for, even a nested class. A trace stops at the first definition.
pub fn Names.at_end_of(self, within: Code, path: [Text]) -> List<Code> {
  var passed = List<Code>(), found = List<Code>()
  for at, name in path {
    traced = @trace(within, path[..=at]).definitions
    found = traced.filter(code => not passed.has(code))
      + found.flat_map(outer => @own(outer, name)).filter(code => is_class(self, code))
    passed = traced
  }

  found
}

pub fn Names.named_by(self, module: ModuleId, reference: Reference) -> List<Code> {
  @at_end_of(Code { module, scope: reference.owner }, reference.path)
}

// Whether a reference is to one of these standard names, and not to the project's own.
pub fn Names.is_among(self, standard: [Text], module: ModuleId, reference: Reference) -> Bool {
  standard.any(pattern => glob.matches_wildcard(pattern, reference.last_name()))
    and @resolve(module, reference).definitions.is_empty()
}

fn Names.namespace(self, code: Code) -> read Namespace { @namespaces[code.module][code.scope] }

// Looks up a path's first name, and returns the lookups that follow from it.
fn Names.look_up(
  self,
  lookup: Lookup,
  is_first: Bool,
  line: Size?,
  edit found: Trace,
) -> List<Lookup> {
  module = lookup.within.module
  name = lookup.path.first() else {
    found.modules.push(module)
    return []
  }

  rest = lookup.path[1..]
  namespace = @namespace(lookup.within)
  var next = namespace.star_sources.map(source => Lookup {
    within: Code { module: source },
    path: lookup.path,
  })

  if name == any_name or name == "__dict__" {
    return next + @members(lookup.within).map(member => Lookup { ..lookup, path: [member] })
  }

  bindings = namespace.bindings.get(name) else {
    if @project.modules[module].path is none { found.undefined.push((module, name)) }

    // A module's __getattr__ may fetch the name from any object.
    found.attributes.extend(
      if namespace.bindings.has("__getattr__") { lookup.path[..] } else { rest }
    )
    return next
  }

  if not bindings.definitions.is_empty() or @project.modules[module].outline.assigned.has(name) {
    found.attributes.extend(rest)
  }

  imports = @imports_used(bindings.imports, lookup.path, if is_first { line } else { none })
  if is_first { found.own_imports.extend(imports) } else { found.other_imports.extend(imports) }
  found.definitions.extend(bindings.definitions)
  next.append(imports.map(id => @through(@project.imports[id], rest)))

  if lookup.within.scope == top_level
      and @project.find("{@project.modules[module].name}.{name}") is some(submodule) {
    next.push(Lookup { within: Code { module: submodule }, path: rest })
    if bindings == Bindings {} { found.unimported.push(submodule) }
  }

  next
}

fn Names.loads(self, trace: Trace, module: ModuleId) -> Bool {
  trace.imports().any(id => @project.imports[id].loads.has(module))
}

// After `import a.b` and `import a.c`, a.b.f only uses the first, and a.f uses both. An import
// only stands in for another if it comes before the line that reads the name.
fn Names.imports_used(self, imports: [ImportId], path: [Text], line: Size?) -> List<ImportId> {
  if imports.size < 2 { return imports }
  certain = imports.filter(id => {
    written = @project.imports[id].written
    not written.is_conditional and not (line is some(read_at) and read_at <= written.line)
  })

  best = certain.map(id => shared_parts(@project.imports[id], path)).max() else 0
  imports.filter(id => {
    site = @project.imports[id]
    not site.binds_top_package() or shared_parts(site, path) >= best
  })
}

fn shared_parts(site: Import, path: [Text]) -> Size {
  name = path.join(".")
  if site.binds_top_package() {
    dotted.lineage(site.from).count(outer => dotted.is_within(name, outer))
  } else {
    0
  }
}

fn Names.through(self, site: Import, rest: [Text]) -> Lookup {
  source = if site.binds_top_package() { site.from.cut('.').0 } else { site.from[..] }
  module = @project.find(source) else panic("each module that an import names is in the project")
  member: List<Text> = if site.written.form is :member(name) { [name] } else { [] }
  Lookup { within: Code { module }, path: member + rest }
}
