import ./samples { project_of }
import ./timings

const times = "module,ms\na,1\nb,1\nhooks,1\nheavy,1"

// The modules that a plan for app.py saves.
fn saved(listing: Str, side_effects: [Text] = [], measured: Str = times) -> List<Text> {
  program = project_of("# app.py\n{listing}", timings.parse(measured))
  steps = Advice(program, Marks { side_effects }).plan.steps
  steps.flat_map(step => step.saved.map(id => program.modules[id].name)).sorted()
}

const uses_a_and_b = "import a, b\ndef later(): a.f(), b.f()\n"

test "an import moves inside a module that startup needs" {
  expect saved("import a\na.f()\n# a.py\nimport heavy\ndef f(): pass\ndef g(): heavy.f()")
    == ["heavy"]
}

test "an import in a function is a route if startup may call the function" {
  listing = uses_a_and_b + "def main(): import a\n"
  expect saved(listing) == ["a", "b"]
  expect saved(listing + "main()") == ["b"]
}

test "a marked module stays, along with the first route to it" {
  listing = uses_a_and_b + "# a.py\nimport hooks\n# b.py\nimport hooks"
  expect saved(listing) == ["a", "b", "hooks"]
  expect saved(listing, ["hooks"]) == ["b"]
  expect saved(listing, ["b"]) == ["a"]
}

test "marking a package marks its modules" {
  expect saved("import hooks\n" + uses_a_and_b + "# a.py\nimport hooks.codecs", ["hooks"]) == ["b"]
}

test "a route stays if it may call a function that imports a marked module" {
  kit = """
    # kit/__init__.py
    def install(): import hooks
    # kit/late.py
    from . import install
    install()
    # a.py
    import kit.late
    """

  expect saved("import kit\n" + uses_a_and_b + kit, ["hooks"]) == ["b"]
  expect saved(
    "import kit.ui\n{kit}\n# kit/ui.py\nfrom . import late\ndef f(): late",
    ["hooks"],
    "module,ms\nkit.late,1",
  ).is_empty()
}

expect saved("", ["hoks"]) fails Refusal { message: "--side-effects hoks matches no module" }
