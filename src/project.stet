// A Python program's modules, and which of them each of its imports loads.
part libraries

import graph
import ./dotted
import ./outline { Outline, Python, Scope, ScopeId, any_name, top_level }
import ./plan { Micros }
import ./routes { ImportId, ModuleId }
import ./timings { Timings }

// `path` starts at the source folder, as in converters/mesh.py.
pub data SourceFile { path: Text, contents: List<u8> }

pub data Module {
  name: Text,
  path: Text? = none,  // A library or a namespace package has none, and its outline is empty.
  micros: Micros? = none,
  outline: Outline = Outline {},
  problem: Text? = none,  // Why its source can't be used. That only matters if startup loads it.
  imports: List<ImportId> = [],
  library_loads: List<ModuleId>? = none,  // What a library imports, if its source was read.
  seen_loading: List<ModuleId> = [],      // What the log shows it loading, beyond its imports.
}

pub data Import {
  module: ModuleId,
  written: outline.Import,
  from: Text,  // The full name of the module that it names, or the start of a computed one.
  loads: List<ModuleId> = [],
  may_skip: List<ModuleId> = [],  // Those of its loads that it can succeed without.
}

// A function, a class body or another scope, anywhere in the project.
pub data Code { module: ModuleId, scope: ScopeId = top_level }

pub type Project {
  pub readonly modules: List<Module> = [],
  pub readonly imports: List<Import> = [],
  pub readonly entry: ModuleId = 0,
  pub readonly roots: List<ModuleId> = [],  // What Python itself loads, which ends with the entry.
  pub readonly has_log: Bool,
  is_entry_a_file: Bool = false,  // It was given as one, so it may be run as a script.
  ids: Map<Text, ModuleId> = Map(),
}

pub data NoEntry {}

// Python gives the entry this name, whatever its file is called.
const main_name = "__main__"

pub fn Project.new(files: [SourceFile], timings: Timings, entry: Str) -> Project {
  var project = Project { has_log: timings.is_log }

  // A package hides a file of the same name.
  for file in files.sorted_by(file => (not is_package(file.path), file.path[..])) {
    project.add_file(module_name(file.path), file)
  }

  project.entry = project.add_entry(files, entry.trim_prefix("./")) else fail NoEntry {}
  project.ids[main_name] = project.entry

  for name, micros in timings.micros {
    id = project.add_module(name)
    project.modules[id].micros = micros
  }

  project.find_loads()
  project.roots = timings.preloaded.filter_map(name => project.find(name))
    + project.lineage(project.modules[project.entry].name)
  project.add_seen_loads(timings)
  project
}

// The project as it is when its entry is run as a script, if that may differ. The entry's packages
// then only load once something imports them.
pub fn Project.as_script(self) -> Project? {
  packages = @packages_of(@modules[@entry].name)
  if not @is_entry_a_file or packages.is_empty() { return none }

  var script = copy self
  script.roots.retain(id => not packages.has(id))
  for id in @modules[@entry].imports {
    site = @imports[id]
    script.imports[id].loads = @named_modules(site).filter(each => packages.has(each)) + site.loads
  }

  script
}

// A CSV may leave out any module. A log only leaves out one that import_module loads, so any other
// is for another platform, or isn't installed.
pub fn Project.may_be_unlisted(self, site: Import) -> Bool { not @has_log or site.is_call() }

// Python has these from its start, and never loads them as modules of their own.
pub fn Module.is_built_in(self) -> Bool { @name is "builtins" | "os.path" | "sys" }

// Whether it took time to load, and nothing shows what it imports, except perhaps the log.
pub fn Module.is_unread(self) -> Bool {
  @micros is not none and @path is none and @library_loads is none
}

// All that it may load by no import of the project's, even where the log may be wrong.
pub fn Module.unwritten_loads(self) -> List<ModuleId> { @seen_loading + (@library_loads else []) }

pub fn Project.find(self, name: Str) -> ModuleId? { @ids.get(name) }

pub fn Project.named_by(self, site: Import) -> ModuleId {
  @find(site.from) else panic("each module that an import names is in the project")
}

pub fn Project.scope(self, code: Code) -> read Scope {
  @modules[code.module].outline.scopes[code.scope]
}

pub fn Project.all_code(self) -> List<Code> {
  var all = List<Code>()
  for module, each in @modules {
    for scope in 0..each.outline.scopes.size { all.push(Code { module, scope }) }
  }

  all
}

// Returns some code, and the class bodies that run as it does.
pub fn Project.with_class_bodies(self, code: Code) -> List<Code> {
  @modules[code.module].outline.with_class_bodies(code.scope).map(scope => Code { ..code, scope })
}

// Returns the module's top level if there's no such class.
pub fn Project.enclosing_class(self, code: Code) -> Code {
  var at = code
  while at.scope != top_level and @scope(at).kind is not :class_body {
    at.scope = @scope(at).parent
  }

  at
}

// As in app.Window.open.
pub fn Project.full_name(self, code: Code) -> Text {
  dotted.join(@modules[code.module].name, @scope(code).name)
}

pub fn Import.code(self) -> Code { Code { module: @module, scope: @written.scope } }

// Whether it's a call of import_module or __import__, and not a statement.
pub fn Import.is_call(self) -> Bool { @written.form is :called | :computed }

pub fn Import.bound_name(self) -> Str? {
  match @written.form {
    :whole => @written.alias else @from.cut('.').0
    :member(name) => @written.alias else name
    :star | :called | :computed => none
  }
}

// `import a.b` binds a, and so can share that name with `import a.c`.
pub fn Import.binds_top_package(self) -> Bool { @written.form is :whole and @written.alias is none }

fn is_package(path: Str) -> Bool { path.ends_with("/__init__.py") }

fn module_name(path: Str) -> Text {
  path.trim_suffix(".py").trim_suffix("/__init__").replace("/", ".")
}

// The entry is a file, or a module or package as for `python -m`.
fn Project.add_entry(edit self, files: [SourceFile], entry: Str) -> ModuleId? {
  name = module_name(entry)
  if files.first_where(file => file.path == entry) is some(file) {
    @is_entry_a_file = true
    if @find(name) is some(id) and @modules[id].path == entry { return id }

    // A package hides it, so it has no other name.
    _ = @ids.swap_remove(main_name)
    @add_file(main_name, file)
    return @find(main_name)
  }

  named = try @find(name)
  is_plain = @modules[named].path is some(path) and not is_package(path)
  id = if is_plain { named } else { @find("{name}.{main_name}") else named }
  if @modules[id].path is none { none } else { id }
}

pub fn Project.lineage(self, name: Str) -> List<ModuleId> {
  dotted.lineage(name).filter_map(each => @find(each))
}

// The packages that a module is in, outermost first.
pub fn Project.packages_of(self, name: Str) -> List<ModuleId> { @lineage(dotted.parent(name)) }

// Python loads a module's packages before it.
pub fn Project.with_packages(self, module: ModuleId) -> List<ModuleId> {
  @packages_of(@modules[module].name) + [module]
}

// Adds a module and the packages that it's in, unless they're there already.
fn Project.add_module(edit self, name: Str) -> ModuleId {
  for each in dotted.lineage(name) {
    if @ids.has(each) { continue }
    @ids[each] = @modules.size
    @modules.push(Module { name: each })
  }

  @find(name) else panic("a lineage ends with its module")
}

fn Project.add_file(edit self, name: Str, file: SourceFile) {
  module = @add_module(name)
  if @modules[module].path is not none { return }
  @modules[module].path = file.path

  found = Python.outline(file.contents) catch e {
    place = if e.line is some(line) { "{file.path}:{line}" } else { file.path }
    @modules[module].problem = "{place}: {e.reason}"
    return
  }

  for written in found.imports {
    from = absolute_name(file.path, written) else {
      if written.scope == top_level and not written.is_conditional {
        @modules[module].problem =
          "{file.path}:{written.line}: a relative import leads out of the source folder"
      }

      continue
    }

    known = if written.form is :computed { dotted.parent(from) } else { from[..] }
    if not known.is_empty() { _ = @add_module(known) }
    @modules[module].imports.push(@imports.size)
    @imports.push(Import { module, written, from })
  }

  @modules[module].outline = found
}

// The log is all that's known of a library's imports. It also shows those that the source hides, as
// when a library's function imports on the project's behalf.
fn Project.add_seen_loads(edit self, timings: Timings) {
  for name, seen in timings.seen_loading {
    module = if name.is_empty() { @entry } else { @add_module(name) }
    explained = @top_level_loads(module) + @lineage(@modules[module].name)
    for id in Set.of(seen.flat_map(each => @lineage(each))) {
      if not explained.has(id) { @modules[module].seen_loading.push(id) }
    }
  }
}

// The packages around an import's module that it takes a name from, or gives the module a hold of.
pub fn Project.own_packages_reached(self, site: Import) -> List<ModuleId> {
  @packages_of(@modules[site.module].name).filter(id => {
    package = @modules[id].name
    match site.written.form {
      :member(_) | :star => site.from == package
      :whole | :called => dotted.is_within(site.from, package)
      :computed => package.starts_with(site.from)
    }
  })
}

pub fn Project.top_level_imports(self, module: ModuleId) -> List<ImportId> {
  @modules[module].imports.filter(id => @imports[id].written.scope == top_level)
}

fn Project.top_level_loads(self, module: ModuleId) -> List<ModuleId> {
  @top_level_imports(module).flat_map(id => @imports[id].loads)
}

// Returns none for a relative import that goes above the top package.
fn absolute_name(path: Str, written: outline.Import) -> Text? {
  if written.level == 0 { return written.module }
  name = module_name(path)
  var base = if is_package(path) { name[..] } else { dotted.parent(name) }
  for _ in 1..written.level { base = dotted.parent(base) }
  if base.is_empty() { none } else { dotted.join(base, written.module) }
}

// This has to wait until it's known which names in `from package import name` are modules.
fn Project.find_loads(edit self) {
  for id in 0..@imports.size { @imports[id].loads = @loads_of(@imports[id]) }
  for id in 0..@imports.size { @imports[id].may_skip = @skippable_loads(@imports[id]) }
}

fn Project.loads_of(self, site: Import) -> List<ModuleId> {
  // A module's own packages are loaded before it, so its imports never load them.
  @named_modules(site).filter(id => {
    not dotted.is_within(@modules[site.module].name, @modules[id].name)
  })
}

// What an import would load if nothing were loaded yet.
fn Project.named_modules(self, site: Import) -> List<ModuleId> {
  match site.written.form {
    :whole | :member(_) | :star if site.from == main_name => []  // It's running already.
    :whole | :called => @lineage(site.from)
    :member(name) => @with_members(site.from, [name])
    :star => @with_members(site.from, @exported_submodules(@named_by(site)))
    :computed => @completions(site.from)
  }
}

// `from package import name` only loads a submodule if the package has nothing else of that name.
fn Project.skippable_loads(self, site: Import) -> List<ModuleId> {
  if site.written.form is not :member(_) | :star { return [] }
  package = @named_by(site)
  may_omit = site.written.form is :star and @modules[package].outline.exports_vary
  site.loads.filter(id => {
    not dotted.is_within(site.from, @modules[id].name) and (may_omit or @has_stand_in(package, id))
  })
}

// After `except ImportError: fbx = None` in a package, `from package import fbx` loads no module.
pub fn Project.has_stand_in(self, package: ModuleId, submodule: ModuleId) -> Bool {
  @has_namesake(package, submodule) or @name_sources(package).any(source => {
    found = @modules[source].outline
    found.assigned.has("__getattr__")
      or found.scopes.any(scope => scope.references.any(reference => reference.path == [any_name]))
  })
}

// Whether a package's source binds a submodule's name to something else.
pub fn Project.has_namesake(self, package: ModuleId, submodule: ModuleId) -> Bool {
  name = dotted.last(@modules[submodule].name)
  @name_sources(package).any(source => {
    found = @modules[source].outline
    found.assigned.has(name)
      or found.declared_global.has(name)
      or @top_level_imports(source).any(id => {
        @imports[id].bound_name() == name and not @imports[id].loads.has(submodule)
      })
  })
}

// The modules that a package may get one name from. Any __all__ may list it, so none is left out.
fn Project.name_sources(self, package: ModuleId) -> Set<ModuleId> {
  @with_star_sources(package, _ => true)
}

// Returns a module, and in turn each one that it star-imports and that `is_followed` accepts.
pub fn Project.with_star_sources(
  self,
  start: ModuleId,
  is_followed: fn(Outline) -> Bool,
) -> Set<ModuleId> {
  graph.reachable([start], module => {
    @modules[module].imports
      .filter(id => @imports[id].written.form is :star)
      .map(id => @named_by(@imports[id]))
      .filter(source => is_followed(@modules[source].outline))
  })
}

// The names that a star import of a package may take for submodules.
fn Project.exported_submodules(self, package: ModuleId) -> List<Text> {
  found = @modules[package]
  if not found.outline.exports_are_computed { return found.outline.exported }
  @modules.filter_map(module => {
    if dotted.parent(module.name) == found.name { copy dotted.last(module.name) } else { none }
  })
}

fn Project.with_members(self, package: Str, members: [Text]) -> List<ModuleId> {
  @lineage(package) + members.filter_map(member => @find("{package}.{member}"))
}

// What an import of a computed name may load. With no fixed start, that's any of the project's own.
fn Project.completions(self, start: Str) -> List<ModuleId> {
  var found = Set.of(@packages_of(start))
  for module in @modules {
    is_match = if start.is_empty() {
      module.path is not none
    } else {
      module.name.starts_with(start)
    }

    if is_match { found.extend(@lineage(module.name)) }
  }

  found.keys()
}
