// A log only shows the first module to import another, and a CSV shows none, so a library's source
// may show more routes. Its imports never move.
part of project

// `find_file` returns a library's file for a module's name. One that Python can't parse stays
// unread.
pub fn Project.read_libraries<E>(edit self, find_file: fn(Str) -> SourceFile? fails E) {
  var wanted = @modules.filter(module => module.micros is not none).map(module => module.name)
  for site in @imports { wanted.append(@unlisted_loads(site)) }

  known_count = @modules.size
  var tried = Set<Text>(), sites = Map<ModuleId, List<Import>>()
  while wanted.pop() is some(name) {
    if not tried.add(name) or @is_own(name) { continue }
    file = find_file(name) else continue
    found = Python.outline(file.contents) catch _ { continue }
    module = @add_module(name)
    imports = imports_on_loading(module, file, found)
    for site in imports {
      _ = @add_module(site.from)
      wanted.append(@unlisted_loads(site))
    }

    sites[module] = imports
  }

  for module, imports in sites {
    loads = imports.flat_map(site => {
      // A module that has no time, no source and no mention in the project can't affect the plan.
      @loads_of(site).filter(id => {
        @modules[id].micros is not none
          or (@may_be_unlisted(site) and (sites.has(id) or id < known_count))
      })
    })

    @modules[module].library_loads = Set.of(loads).keys()
  }

  @find_loads()
}

fn imports_on_loading(module: ModuleId, file: SourceFile, found: Outline) -> List<Import> {
  found.imports
    .filter(written => found.runs_on_import(written.scope) and written.form is not :computed)
    .filter_map(written => Import { module, written, from: try absolute_name(file.path, written) })
}

// Whether the project has the source of a module, or of the package that would hold it unmeasured.
fn Project.is_own(self, name: Str) -> Bool {
  if @find(name) is some(id) and @modules[id].is_unread() { return false }
  @lineage(name).any(id => @modules[id].path is not none)
}

// The names of the modules that an import may load, even if they weren't measured.
fn Project.unlisted_loads(self, site: Import) -> List<Text> {
  if not @may_be_unlisted(site) { return [] }
  match site.written.form {
    :member(name) => dotted.lineage("{site.from}.{name}")
    :computed => site.loads.map(id => @modules[id].name)
    :whole | :star | :called => dotted.lineage(site.from)
  }
}
