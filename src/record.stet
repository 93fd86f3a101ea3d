// Reads what a run of startup really did, from the output of `python -m trace --listfuncs`.
import ./dotted
import ./project { Code, Project }
import ./routes { ModuleId }

pub data Record {
  loaded: Set<ModuleId> = Set(),  // The modules whose files are shown loading.
  listed: Set<Code> = Set(),      // The functions that ran.
}

pub fn Record.new(project: Project, text: Str) -> Record {
  var record = Record {}
  for module, funcnames in funcnames_by_module(project, text) {
    if funcnames.has("<module>") { record.loaded.add(module) }
    record.listed.extend(functions_listed(project, module, funcnames))
  }

  record
}

// Several records count as one.
pub fn Record.add(edit self, other: Record) {
  @loaded.add_all(other.loaded)
  @listed.add_all(other.listed)
}

// Whether it's a function that didn't run, though its file loaded.
pub spec fn Record.rules_out(self, project: Project, code: Code) -> Bool {
  @loaded.has(code.module) and is_function(project, code) and not @listed.has(code)
}

spec fn is_function(project: Project, code: Code) -> Bool {
  project.modules.get(code.module) is some(module)
    and module.outline.scopes.get(code.scope) is some(scope)
    and scope.kind is :function
}

pub fn Record.unlisted(self, project: Project) -> List<Code> {
  claim every code in result { @rules_out(project, code) }

  @loaded.keys().flat_map(id => functions_in(project, id)).filter(code => not @listed.has(code))
}

fn funcnames_by_module(project: Project, text: Str) -> Map<ModuleId, Set<Text>> {
  var modules = Map<Text, ModuleId>(), funcnames = Map<ModuleId, Set<Text>>()
  for id, module in project.modules { modules[module.path else continue] = id }

  for line in text.lines() {
    (filename, funcname) = parse_line(line) else continue
    for path in endings(filename.replace("\\", "/")) {
      funcnames.get_or_insert(modules.get(path) else continue, Set()).add(funcname)
    }
  }

  funcnames
}

// Returns a line's filename and funcname.
fn parse_line(line: Str) -> (Str, Str)? {
  (filename, rest) = (try line.strip_prefix("filename: ")).cut_text(", modulename: ")
  (filename, try (try rest).cut_text(", funcname: ").1)
}

// The paths that a filename ends with, in whole parts.
fn endings(filename: Str) -> List<Text> {
  var paths: List<Text> = [filename]
  for at, byte in filename.bytes {
    if byte == '/' { paths.push(filename[at + 1..]) }
  }

  paths
}

// Python only gives a class when it can tell, and that may be the class that holds a decorator's
// wrapper. So a funcname that's no method of the file's stands for every function of its last name.
fn functions_listed(project: Project, module: ModuleId, funcnames: Set<Text>) -> List<Code> {
  functions = functions_in(project, module)
  methods = Set.of(functions.filter_map(code => method_name(project, code)))
  plain_names = Set.of(funcnames.difference(methods).map(name => copy dotted.last(name)))
  functions.filter(code => {
    plain_names.has(dotted.last(project.scope(code).name))
      or (method_name(project, code) is some(name) and funcnames.has(name))
  })
}

fn functions_in(project: Project, module: ModuleId) -> List<Code> {
  claim every code in result { code.module == module and is_function(project, code) }

  var functions = List<Code>()
  for scope, definition in project.modules[module].outline.scopes {
    if definition.kind is :function { functions.push(Code { module, scope }) }
  }

  functions
}

// As in Window.show, however deeply the class is nested.
fn method_name(project: Project, code: Code) -> Text? {
  function = project.scope(code)
  holder = project.scope(Code { ..code, scope: function.parent })
  if holder.kind is not :class_body { return none }
  dotted.join(dotted.last(holder.name), dotted.last(function.name))
}
