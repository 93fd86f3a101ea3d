// Decides which of the log's loads to believe.
//
// Python doesn't log a module that import_module loads, and puts its imports down to the caller. So
// if startup may make such a call, a load that's shown under a file in SOURCE is in doubt.
// - It's no route from that file, since moving the real import would keep the module out.
// - It may still be just where it's shown, so it counts toward the order of loading, as a detour.
// - The search for startup code follows it too, since the doubts aren't known until that has ended.
import ./project { Code, Module, Project }
import ./routes { ModuleId }

pub type LoggedLoads {
  // What's imported by the modules that startup may load by import_module.
  pub readonly misplaced: Set<ModuleId> = Set(),
}

// `running` is the startup code.
pub fn LoggedLoads.new(project: Project, running: Set<Code>) -> LoggedLoads {
  claim every id in result.misplaced { may_import_by_call(project, id, running) }

  if not project.has_log { return LoggedLoads {} }
  calls = project.imports.filter(site => site.is_call() and running.has(site.code()))
  loaded_by_call = Set.of(calls.flat_map(site => site.loads))
  prove every module in loaded_by_call { may_load_by_call(project, module, running) }

  var found = Set<ModuleId>()
  for module in loaded_by_call {
    invariant every loaded in found { may_import_by_call(project, loaded, running) }

    for id in project.top_level_imports(module) {
      invariant every loaded in found { may_import_by_call(project, loaded, running) }

      found.extend(project.imports[id].loads)
    }
  }

  LoggedLoads { misplaced: found }
}

pub fn LoggedLoads.believed(self, module: Module) -> List<ModuleId> {
  module.seen_loading.filter(id => not @is_in_doubt(module, id))
}

pub fn LoggedLoads.doubted(self, module: Module) -> List<ModuleId> {
  module.seen_loading.filter(id => @is_in_doubt(module, id))
}

// What a module loads whichever imports move, by the log or by a library's source.
pub fn LoggedLoads.fixed_loads(self, module: Module) -> List<ModuleId> {
  @believed(module) + (module.library_loads else [])
}

// The log may be all that's known of a library, so it's always believed about one.
fn LoggedLoads.is_in_doubt(self, module: Module, loaded: ModuleId) -> Bool {
  module.path is not none and @misplaced.has(loaded)
}

pub spec fn may_import_by_call(project: Project, id: ModuleId, running: Set<Code>) -> Bool {
  any module in 0..project.modules.size {
    may_load_by_call(project, module, running) and any at in project.modules[module].imports {
      project.imports.get(at) is some(site) and site.loads.has(id)
    }
  }
}

spec fn may_load_by_call(project: Project, module: Int, running: Set<Code>) -> Bool {
  any site in project.imports {
    site.is_call() and running.has(site.code()) and any loaded in site.loads { loaded == module }
  }
}
