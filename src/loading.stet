// Gathers the routes by which a project's startup loads its modules.
import ./dotted
import ./outline { top_level }
import ./project { Project }
import ./routes { ImportId, Link, ModuleId, Routes }
import ./startup { Startup }

pub fn routes_of(project: Project, startup: Startup) -> Routes {
  links = List.filled_by(project.modules.size, module => links_of(project, startup, module))
  Routes { roots: project.roots, links }
}

// Flags the modules that were measured, or that have a route with no condition on it.
pub fn known_to_load(project: Project, routes: Routes) -> List<Bool> {
  is_root = List.filled_by(routes.links.size, id => routes.roots.has(id))
  is_certain = routes.graph_of(link => link.is_certain).descendants(is_root)
  List.filled_by(is_certain.size, id => is_certain[id] or project.modules[id].micros is not none)
}

// An import in a function belongs to the function's module, which has to be loaded for it to run.
// It may run at any time from then on, so it's put first.
fn links_of(project: Project, startup: Startup, module: ModuleId) -> List<Link> {
  running = project.modules[module].imports.filter(id => startup.runs(project.imports[id].code()))
  in_order =
    running.sorted_by(id => project.scope(project.imports[id].code()).kind is :module | :main_block)

  // What the log shows may load at once, but is only certain to have loaded by the module's end.
  project.modules[module].other_loads().map(to => Link { to })
    + links_through_packages(project, startup, module)
    + in_order.flat_map(id => import_links(project, id))
    + project.modules[module].seen_loading.map(to => Link { to, is_certain: true })
}

// A module has no link to its own packages, but it may call their functions, which may import.
fn links_through_packages(project: Project, startup: Startup, module: ModuleId) -> List<Link> {
  var links = List<Link>()
  for package in project.lineage(dotted.parent(project.modules[module].name)) {
    for id in project.modules[package].imports {
      site = project.imports[id]
      if project.scope(site.code()).kind is :function and startup.runs(site.code()) {
        links.append(site.loads.map(to => Link { to }))
      }
    }
  }

  links
}

fn import_links(project: Project, id: ImportId) -> List<Link> {
  site = project.imports[id]
  is_certain = site.written.scope == top_level and not site.written.is_conditional
  site.loads.map(to => Link { to, by: id, is_certain })
}
