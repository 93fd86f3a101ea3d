// What has to count as startup code. The search may find more, and only claims use these.
import ./names { Names }
import ./outline { Reference, Scope, any_name, top_level }
import ./project { Code, Project }
import ./routes { ImportId }

pub spec fn is_dunder(member: Str) -> Bool { member.starts_with("__") and member.ends_with("__") }

pub spec fn mentions_class(names: Names, code: Code, class: Code) -> Bool {
  scope_of(names.project, code) is some(scope)
    and any reference in scope.references { stands_for_class(names, code, reference, class) }
}

spec fn stands_for_class(names: Names, code: Code, reference: Reference, class: Code) -> Bool {
  not reference.is_type
    and names.resolve(code.module, reference).definitions.has(class)
    and is_class_body(names.project, class)
}

pub spec fn is_class_body(project: Project, code: Code) -> Bool {
  scope_of(project, code) is some(scope) and scope.kind is :class_body
}

pub spec fn names_attribute(names: Names, code: Code, member: Text) -> Bool {
  not member.ends_with(any_name)
    and scope_of(names.project, code) is some(scope)
    and (scope.attributes.has(member) or any reference in scope.references {
      names.resolve(code.module, reference).attributes.has(member)
    })
}

pub spec fn leads_to(names: Names, code: Code, next: Code) -> Bool {
  imports(names.project, code, next)
    or mentions(names, code, next)
    or defines_and_runs(names.project, code, next)
}

spec fn scope_of(project: Project, code: Code) -> Scope? {
  (try project.modules.get(code.module)).outline.scopes.get(code.scope)
}

pub spec fn imports(project: Project, code: Code, next: Code) -> Bool {
  project.modules.get(code.module) is some(module)
    and any id in module.imports { is_import_of(project, id, code, next) }
}

pub spec fn is_import_of(project: Project, id: ImportId, code: Code, next: Code) -> Bool {
  project.imports.get(id) is some(site)
    and site.module == code.module
    and site.written.scope == code.scope
    and next.scope == top_level
    and site.loads.has(next.module)
}

// A call is a mention, and so is passing a function on, or reading a literal that lists some.
pub spec fn mentions(names: Names, code: Code, next: Code) -> Bool {
  scope_of(names.project, code) is some(scope)
    and any reference in scope.references { stands_for(names, code, reference, next) }
}

spec fn stands_for(names: Names, code: Code, reference: Reference, next: Code) -> Bool {
  names.resolve(code.module, reference).definitions.has(next) and is_callable(names.project, next)
}

pub spec fn is_callable(project: Project, code: Code) -> Bool {
  scope_of(project, code) is some(scope) and scope.kind is :function | :literal
}

// A class body runs as it's defined, as does the entry's main block. A function's own functions
// may.
pub spec fn defines_and_runs(project: Project, code: Code, next: Code) -> Bool {
  outer = scope_of(project, code) else return false
  inner = scope_of(project, next) else return false
  next.module == code.module
    and next.scope != top_level
    and inner.parent == code.scope
    and match inner.kind {
      :class_body => true
      :main_block => code.module == project.entry
      :function => outer.kind is :function
      :module | :literal => false
    }
}
