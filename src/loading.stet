// Gathers the routes by which a project's startup loads its modules.
import ./project { Project }
import ./routes { Link, ModuleId, Routes }
import ./startup { Startup }

pub fn routes_of(project: Project, startup: Startup) -> Routes {
  links = List.filled_by(project.modules.size, module => links_of(project, startup, module))
  Routes { roots: project.roots, links }
}

// An import in a function belongs to the function's module, which has to be loaded for it to run.
fn links_of(project: Project, startup: Startup, module: ModuleId) -> List<Link> {
  running = project.modules[module].imports.filter(id => startup.runs(project.imports[id].code()))
  running.flat_map(id => project.imports[id].loads.map(to => Link { to, by: id }))
}
