// What has to count as startup code. The search may find more, and only claims use these.
part of startup

// Whether it has all that Python itself loads, and all that startup code plainly leads to.
pub spec fn Startup.is_complete(self, names: Names) -> Bool {
  (every module in names.project.roots { @covers(Code { module }) }) and every code: Code {
    if @runs(code) {
      every next: Code {
        if leads_to(names, code, next) { @covers(next) }
      }
    }
  }
}

// Whether it has each method of a class that startup code mentions, if the method is a special one
// such as __init__, or if startup code names that attribute of anything.
pub spec fn Startup.has_methods(self, names: Names) -> Bool {
  every holder: Code {
    every member: Text {
      if @may_call(names, holder, member) {
        every next in names.trace(holder, [member]).definitions {
          if is_callable(names.project, next) { @covers(next) }
        }
      }
    }
  }
}

// Whether a load in the log is only doubted if startup itself may call import_module, for a module
// that imports it.
pub spec fn Startup.trusts_log(self, project: Project) -> Bool {
  every id in @misplaced { project.may_import_by_call(id, Set.of(@scopes())) }
}

spec fn Startup.may_call(self, names: Names, holder: Code, member: Text) -> Bool {
  (any class: Code {
    @uses_class(names, class) and with_ancestors(names, class, :direct).has(holder)
  })
    and names.members(holder).has(member)
    and (is_dunder(member)
      or any code: Code { @runs(code) and names_attribute(names, code, member) })
}

spec fn Startup.uses_class(self, names: Names, class: Code) -> Bool {
  any code: Code { @runs(code) and mentions_class(names, code, class) }
}

spec fn is_dunder(member: Str) -> Bool { member.starts_with("__") and member.ends_with("__") }

spec fn mentions_class(names: Names, code: Code, class: Code) -> Bool {
  scope_of(names.project, code) is some(scope)
    and any reference in scope.references { stands_for_class(names, code, reference, class) }
}

spec fn stands_for_class(names: Names, code: Code, reference: Reference, class: Code) -> Bool {
  not reference.is_type
    and names.resolve(code.module, reference).definitions.has(class)
    and is_class_body(names.project, class)
}

spec fn is_class_body(project: Project, code: Code) -> Bool {
  scope_of(project, code) is some(scope) and scope.kind is :class_body
}

spec fn names_attribute(names: Names, code: Code, member: Text) -> Bool {
  not member.ends_with(any_name)
    and scope_of(names.project, code) is some(scope)
    and (scope.attributes.has(member) or any reference in scope.references {
      names.resolve(code.module, reference).attributes.has(member)
    })
}

spec fn Startup.covers(self, code: Code) -> Bool { @runs(code) or @postponed.has(code) }

spec fn leads_to(names: Names, code: Code, next: Code) -> Bool {
  imports(names.project, code, next)
    or mentions(names, code, next)
    or defines_and_runs(names.project, code, next)
}

spec fn scope_of(project: Project, code: Code) -> Scope? {
  (try project.modules.get(code.module)).outline.scopes.get(code.scope)
}

spec fn imports(project: Project, code: Code, next: Code) -> Bool {
  project.modules.get(code.module) is some(module)
    and any id in module.imports { is_import_of(project, id, code, next) }
}

spec fn is_import_of(project: Project, id: ImportId, code: Code, next: Code) -> Bool {
  project.imports.get(id) is some(site)
    and site.module == code.module
    and site.written.scope == code.scope
    and next.scope == top_level
    and site.loads.has(next.module)
}

// A call is a mention, and so is passing a function on, or reading a literal that lists some.
spec fn mentions(names: Names, code: Code, next: Code) -> Bool {
  scope_of(names.project, code) is some(scope)
    and any reference in scope.references { stands_for(names, code, reference, next) }
}

spec fn stands_for(names: Names, code: Code, reference: Reference, next: Code) -> Bool {
  names.resolve(code.module, reference).definitions.has(next) and is_callable(names.project, next)
}

spec fn is_callable(project: Project, code: Code) -> Bool {
  scope_of(project, code) is some(scope) and scope.kind is :function | :literal
}

// A class body runs as it's defined, as does the entry's main block. A function's own functions
// may.
spec fn defines_and_runs(project: Project, code: Code, next: Code) -> Bool {
  outer = scope_of(project, code) else return false
  inner = scope_of(project, next) else return false
  next.module == code.module
    and next.scope != top_level
    and inner.parent == code.scope
    and match inner.kind {
      :class_body => true
      :main_block => code.module == project.entry
      :function => outer.kind is :function
      :module | :literal => false
    }
}

pub spec fn is_named_by(patterns: [Text], project: Project, code: Code) -> Bool {
  is_callable(project, code)
    and any pattern in patterns { glob.matches_wildcard(pattern, project.full_name(code)) }
}
