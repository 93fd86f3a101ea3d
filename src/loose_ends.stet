// What the source's reads leave open: the modules that code may get hold of as values, and the
// attributes that it names on unknown objects. Any of those may be read from any such module.
import ./names { Trace }
import ./outline { Scope }
import ./project { Project }
import ./reads { Use }
import ./routes { ModuleId }

// Each module comes with the last place that gets hold of it.
pub type LooseEnds {
  loaded_by_call: Map<ModuleId, Use>,
  traced_to: Map<ModuleId, Use> = Map(),
  pub readonly attributes: Set<Text> = Set(),
}

pub fn LooseEnds.new(project: Project) -> LooseEnds {
  var loaded_by_call = Map<ModuleId, Use>()
  for site in project.imports {
    if not site.is_call() { continue }
    for module in site.loads {
      loaded_by_call[module] = Use { code: site.code(), line: site.written.line }
    }
  }

  LooseEnds { loaded_by_call }
}

pub fn LooseEnds.add_scope(edit self, scope: Scope) { @attributes.extend(scope.attributes) }

pub fn LooseEnds.add_read(edit self, trace: Trace, use: Use) {
  @attributes.extend(trace.attributes)
  for module in trace.modules { @traced_to[module] = use }
}

// The modules whose imported names may be read as attributes. Besides those that import_module
// loads, that's each one that a read may stand for, even by way of `globals()` or `vars(kit)`.
pub fn LooseEnds.modules_in_reach(self) -> Map<ModuleId, Use> {
  var modules = copy @traced_to
  for module, use in @loaded_by_call { modules[module] = use }
  modules
}

// The modules whose functions may be called as attributes at exit. This goes by what's read whole
// in place of the reads above. That adds what such a module star-imports, and leaves out what only
// `globals()` finds, which would hold many more imports. A plugin's loader has hold of it too.
pub fn LooseEnds.modules_in_reach_at_exit(
  self,
  read_whole: [ModuleId],
  plugins: [ModuleId],
) -> List<ModuleId> {
  Set.of(read_whole + plugins + @loaded_by_call.keys()).keys()
}
