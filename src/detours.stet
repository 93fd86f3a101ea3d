// Finds the ways to a module that the routes leave out. They don't count toward what startup loads,
// but they can change which import is the first to load it.
import ./project { Project }
import ./routes { Link, ModuleId, Routes }
import ./startup { Startup }

// Returns the routes with those ways to the anchors added. They have one more module.
pub fn added_to(routes: Routes, project: Project, startup: Startup, anchors: [ModuleId]) -> Routes {
  var links = copy routes.links

  // A module may call anything that its package offers, wherever the package got it.
  is_offering = offers_function_imports(routes, project, startup, anchors)
  for site in project.imports {
    if not startup.runs(site.code()) { continue }
    for package in project.own_packages_reached(site) {
      if is_offering[package] { links[site.module].insert(0, Link { to: package }) }
    }
  }

  // A load that the log may have misplaced may still be just where it's shown.
  for id, module in project.modules {
    for to in reverse startup.log.doubted(module) { links[id].insert(0, Link { to }) }
  }

  // The entry runs as __main__, so an import of it by name runs it again.
  second_run = links.size
  for edit outgoing in links {
    for edit link in outgoing {
      if link.to == project.entry { link.to = second_run }
    }
  }

  links.push(links[project.entry])
  Routes { roots: routes.roots, links }
}

// Flags the modules that have a route to a function whose own import leads to an anchor.
fn offers_function_imports(
  routes: Routes,
  project: Project,
  startup: Startup,
  anchors: [ModuleId],
) -> List<Bool> {
  loads = routes.graph_of(_ => true)
  var is_anchor = List.filled(project.modules.size, false)
  for anchor in anchors { is_anchor[anchor] = true }
  leads_to_anchor = loads.ancestors(is_anchor)

  loads.ancestors(project.modules.map(module => module.imports.any(id => {
    site = project.imports[id]
    project.scope(site.code()).kind is :function
      and startup.runs(site.code())
      and site.loads.any(to => leads_to_anchor[to])
  })))
}
