// Gathers the routes by which a project's startup loads its modules.
import ./outline { top_level }
import ./project { Code, Module, Project }
import ./routes { ImportId, Link, ModuleId, Routes, loads_only_flagged }
import ./startup { Startup }

pub fn routes_of(project: Project, startup: Startup) -> Routes {
  claim has_every_route(result, project, startup)
  claim keeps_built_ins(result, project)

  var links = List<List<Link>>()
  for module in 0..project.modules.size { links.push(links_of(project, startup, module)) }

  // A built-in module only counts as part of startup if something imports it, but no move saves it.
  var routes = Routes { roots: project.roots, links }
  is_loaded = routes.loaded(Set())
  for id, module in project.modules {
    invariant every done in 0..id {
      if is_loaded[done] and project.modules[done].is_built_in() { routes.roots.has(done) }
    }

    if is_loaded[id] and module.is_built_in() { routes.roots.push(id) }
  }

  proof loads_only_flagged(routes, is_loaded, Set())
  routes
}

pub spec fn keeps_built_ins(routes: Routes, project: Project) -> Bool {
  every id, module in project.modules {
    if module.is_built_in() and routes.loads(id, Set()) { routes.roots.has(id) }
  }
}

// The routes when the entry is run as a script, if it may be and they differ. No time is counted by
// these.
pub fn script_routes(project: Project, startup: Startup) -> Routes? {
  routes_of(try project.as_script(), startup)
}

// Whether there's a link for each import that startup may run, and for each load that was seen in
// the log, in a library's source or as a plugin. No move takes away one of those last three. The
// exception is a load that the log may have put down to the wrong one of the project's modules.
pub spec fn has_every_route(routes: Routes, project: Project, startup: Startup) -> Bool {
  has_every_root(routes, project)
    and routes.links.size == project.modules.size
    and every id, module in project.modules {
      has_every_link(routes.links[id], project, startup, module)
        and (id != project.entry or has_plugins(routes.links[id], startup))
    }
}

// Whether it begins with the project's roots, and has no others but built-in modules.
spec fn has_every_root(routes: Routes, project: Project) -> Bool {
  project.roots.size <= routes.roots.size and every at, root in routes.roots {
    if at < project.roots.size {
      root == project.roots[at]
    } else {
      project.modules.get(root) is some(module) and module.is_built_in()
    }
  }
}

spec fn has_every_link(links: [Link], project: Project, startup: Startup, module: Module) -> Bool {
  (every to in module.seen_loading {
    links.has(Link { to }) or (module.path is not none and startup.log.misplaced.has(to))
  })
    and (every to in module.library_loads else [] { links.has(Link { to }) })
    and every id in module.imports { has_links_by(links, project, startup, id) }
}

spec fn has_plugins(links: [Link], startup: Startup) -> Bool {
  every to in startup.plugins { links.has(Link { to }) }
}

spec fn has_links_by(links: [Link], project: Project, startup: Startup, id: ImportId) -> Bool {
  site = project.imports.get(id) else return true
  always_runs = site.written.scope == top_level and not site.written.is_conditional
  not startup.runs(Code { module: site.module, scope: site.written.scope })
    or every to in site.loads {
      links.has(Link { to, by: id, is_certain: always_runs and not site.may_skip.has(to) })
    }
}

// Flags the modules that were measured or recorded, or that have a route with no condition on it.
pub fn known_to_load(project: Project, startup: Startup, routes: Routes) -> List<Bool> {
  is_root = List.filled_by(routes.links.size, id => routes.roots.has(id))
  is_certain = routes.graph_of(link => link.is_certain).descendants(is_root)
  List.filled_by(is_certain.size, id => {
    is_certain[id] or project.modules[id].micros is not none or startup.record.loaded.has(id)
  })
}

// Flags those, and the modules that startup may load without the times listing them.
pub fn may_have_loaded(project: Project, startup: Startup, routes: Routes) -> List<Bool> {
  var flags = known_to_load(project, startup, routes)
  for site in project.imports {
    if project.may_be_unlisted(site) and startup.runs(site.code()) {
      for id in site.loads { flags[id] = true }
    }
  }

  flags
}

fn links_of(project: Project, startup: Startup, module: ModuleId) -> List<Link> {
  claim module < project.modules.size
    and has_every_link(result, project, startup, project.modules[module])
  claim module != project.entry or has_plugins(result, startup)

  // What the log shows may load at once, but is only certain to have loaded by the module's end.
  startup.log.fixed_loads(project.modules[module]).map(to => Link { to })
    + plugin_links(project, startup, module)
    + links_through_packages(project, startup, module)
    + written_links(project, startup, project.modules[module])
    + startup.log.believed(project.modules[module]).map(to => Link { to, is_certain: true })
}

// A plugin may load as soon as any of the project's code runs, and is never certain to have yet.
fn plugin_links(project: Project, startup: Startup, module: ModuleId) -> List<Link> {
  runs_first = module == project.entry
    or (project.modules[module].path is not none and project.roots.has(module))
  if runs_first { startup.plugins.map(to => Link { to }) } else { [] }
}

// An import in a function belongs to the function's module, which has to be loaded for it to run.
// It may run at any time from then on, so it's put first.
fn written_links(project: Project, startup: Startup, module: Module) -> List<Link> {
  claim every id in module.imports { has_links_by(result, project, startup, id) }

  running = module.imports.filter(id => startup.runs(project.imports[id].code()))
  in_order =
    running.sorted_by(id => project.scope(project.imports[id].code()).kind is :module | :main_block)

  var links = List<Link>()
  for at, id in in_order {
    invariant every done in in_order[..at] { has_links_by(links, project, startup, done) }

    links.append(import_links(project, id))
  }

  links
}

// A module has no link to its own packages, but it may call their functions, which may import.
fn links_through_packages(project: Project, startup: Startup, module: ModuleId) -> List<Link> {
  var links = List<Link>()
  for package in project.packages_of(project.modules[module].name) {
    for id in project.modules[package].imports {
      site = project.imports[id]
      if project.scope(site.code()).kind is :function and startup.runs(site.code()) {
        links.append(site.loads.map(to => Link { to }))
      }
    }
  }

  links
}

fn import_links(project: Project, id: ImportId) -> List<Link> {
  site = project.imports[id]
  always_runs = site.written.scope == top_level and not site.written.is_conditional
  site.loads.map(to => Link { to, by: id, is_certain: always_runs and not site.may_skip.has(to) })
}
