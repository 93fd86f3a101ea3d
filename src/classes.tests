import ./samples { project_of }

// The ancestors of the last class in app.py.
fn ancestors(source: Str, following: Following) -> Text {
  names = Names(project_of("# app.py\n{source}"))
  class = names.project.all_code().last_where(code => is_class(names, code))
    else panic("the source has a class")
  family = with_ancestors(names, class, following)
  family[1..].map(code => names.project.scope(code).name).join(" ")
}

test "every way of following a base finds the classes that are plainly named" {
  source = "class A: pass\nclass B(A, qt.Widget): pass\nclass C(B, A): pass"
  expect ancestors(source, each(Following.all)) == "B A"
}

test "they differ on an alias, a function's own class and a nested class" {
  (source, expected) = each(
    ("class A: pass\nBase = A\nclass B(Base): pass", ["", "Base A", "Base A"]),
    ("def f():\n  class A: pass\n  class B(A): pass", ["", "f.A", "f.A"]),
    ("class Tool:\n  class A: pass\nclass B(Tool.A): pass", ["Tool", "Tool", "Tool.A"]),
  )

  expect Following.all.map(following => ancestors(source, following))
    == expected.map(text => copy text)
}
