// Finds the places that read each imported name.
import ./loose_ends { LooseEnds }
import ./names { Names }
import ./outline { Reference, Role, Scope, any_name }
import ./project { Code, Import, Project }
import ./routes { ImportId, ModuleId }

// A place that reads an imported name. It's indirect if it reads it as a module's attribute.
pub data Use { code: Code, line: Size, role: Role = :statement, is_direct: Bool = false }

// Whether each read of a name is listed under the imports that it was traced to.
pub spec fn has_every_use(uses: [List<Use>], names: Names) -> Bool {
  every module in 0..names.project.modules.size { has_uses_in_module(uses, names, module) }
}

spec fn has_uses_in_module(uses: [List<Use>], names: Names, module: ModuleId) -> Bool {
  names.project.modules.get(module) is some(each) and every id, scope in each.outline.scopes {
    has_uses_in(uses, names, Code { module, scope: id }, scope)
  }
}

spec fn has_uses_in(uses: [List<Use>], names: Names, code: Code, scope: Scope) -> Bool {
  (every reference in scope.references { has_uses_by(uses, names, code, reference) })
    and every base in scope.bases {
      if base is :traced(reference) { has_uses_by(uses, names, code, reference) }
    }
}

spec fn has_uses_by(uses: [List<Use>], names: Names, code: Code, reference: Reference) -> Bool {
  trace = names.resolve(code.module, reference)
  use = Use { code, line: reference.line, role: reference.role }
  (every id in trace.own_imports { is_listed(uses, id, Use { ..use, is_direct: true }) })
    and every id in trace.other_imports { is_listed(uses, id, use) }
}

spec fn is_listed(uses: [List<Use>], id: ImportId, use: Use) -> Bool {
  id < uses.size and uses[id].has(use)
}

pub data Reads {
  uses: List<List<Use>>,  // For each import.
  loose_ends: LooseEnds,
}

// This covers all the source, whether or not startup loads it.
pub fn find(names: Names) -> Reads {
  claim has_every_use(result.uses, names)

  var uses = List.filled(names.project.imports.size, List<Use>()), loose = LooseEnds(names.project)
  for module, each in names.project.modules {
    invariant every done in 0..module { has_uses_in_module(uses, names, done) }

    spec earlier = uses
    for id, scope in each.outline.scopes {
      invariant has_more(uses, earlier)
      invariant every done in 0..id {
        has_uses_in(uses, names, Code { module, scope: done }, each.outline.scopes[done])
      }

      add_reads(edit uses, edit loose, names, Code { module, scope: id }, scope)
    }
  }

  add_unwritten_reads(edit uses, loose, names)
  Reads { uses, loose_ends: loose }
}

spec fn has_more(uses: [List<Use>], earlier: [List<Use>]) -> Bool {
  uses.size == earlier.size and every id in 0..uses.size {
    every use in earlier[id] { uses[id].has(use) }
  }
}

fn add_use(edit uses: List<List<Use>>, imports: [ImportId], use: Use) {
  claim has_more(uses, old uses) and every id in imports { is_listed(uses, id, use) }

  for id in imports { uses[id].push(use) }
}

fn add_reads(
  edit uses: List<List<Use>>,
  edit loose: LooseEnds,
  names: Names,
  code: Code,
  scope: Scope,
) {
  claim has_more(uses, old uses) and has_uses_in(uses, names, code, scope)

  loose.add_scope(scope)
  reads = scope.reads()
  for at, reference in reads {
    invariant every done in reads[..at] { has_uses_by(uses, names, code, done) }

    use = Use { code, line: reference.line, role: reference.role }
    trace = names.resolve(code.module, reference)
    add_use(edit uses, trace.own_imports, Use { ..use, is_direct: true })
    add_use(edit uses, trace.other_imports, use)
    loose.add_read(trace, use)
  }
}

// Adds the uses that no dotted name spells out.
fn add_unwritten_reads(edit uses: List<List<Use>>, loose: LooseEnds, names: Names) {
  claim has_more(uses, old uses)

  project = names.project

  // Whoever is handed a module may read any attribute that's named anywhere.
  for module, use in loose.modules_in_reach() {
    invariant has_more(uses, old uses)

    for member in names.members(Code { module }).filter(name => loose.attributes.has(name)) {
      add_use(edit uses, names.trace(Code { module }, [member]).imports(), use)
    }
  }

  // `from a import b` needs a's own import of b, even if b is never read.
  for id, site in project.imports {
    behind = required_members(project, site).flat_map(member => {
      names.trace(Code { module: project.named_by(site) }, [member], site.loads).imports()
    })

    use = Use { code: site.code(), line: site.written.line }
    add_use(edit uses, behind.filter(used => used != id), use)
  }
}

// The names that an import fails without.
fn required_members(project: Project, site: Import) -> List<Text> {
  match site.written.form {
    :member(member) => [member]
    :star => {
      source = project.modules[project.named_by(site)].outline
      if source.exports_are_computed { [any_name] } else { source.exported }
    }
    :whole | :called | :computed => []
  }
}
