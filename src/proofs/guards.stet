part of guards

spec fn has_all_it_leads_to(loaded: Map<ModuleId, ImportId>, routes: Routes) -> Bool {
  every module, _ in loaded {
    module < routes.links.size and every link in routes.links[module] { loaded.has(link.to) }
  }
}

spec fn has_its_loads(loaded: Map<ModuleId, ImportId>, project: Project, id: ImportId) -> Bool {
  project.imports.get(id) is some(site) and every module in site.loads { loaded.has(module) }
}

proof fn stays_inside(routes: Routes, site: Import, loaded: Map<ModuleId, ImportId>) {
  require has_all_it_leads_to(loaded, routes), every module in site.loads { loaded.has(module) }
  claim every module: ModuleId {
    if may_load(routes, site, module) { loaded.has(module) }
  }

  flags = range_list(0, routes.links.size).map(module => loaded.has(module))
  loads_only_flagged(Routes { roots: site.loads, links: routes.links }, flags, Set())
}

proof fn requires_next(project: Project, from: Int, module: Int) {
  require is_required(project, from), always_imports(project, from, module)
  claim is_required(project, module)

  prove every length: Length {
    if is_required_within(project, from, length.imports) { is_required(project, module) }
  } by {
    longer = Length { imports: max(length.imports, 0) + 1 }
    prove is_required_within(project, module, longer.imports)
  }
}
