import ./advice { Advice, Marks, Refusal }
import ./samples { files_of, saved, small_times, trace_of }
import ./timings

fn defers(name: Str) -> Text { "import {name}\ndef later(): {name}.f()\n" }

test "a file that only a plugin imports can be saved" {
  listing = "# a.py\n{defers("heavy")}# b.py\n{defers("a")}# heavy.py\n"
  expect saved(listing, ran: ["heavy.py", "a.py", "b.py"]) == ["a", "heavy"]
  expect saved(listing, ran: ["heavy.py", "a.py"]) == ["heavy"]
  expect saved(listing, ran: ["heavy.py", "a.py", "a.py later"]).is_empty()
}

test "plugins that import each other all stay, unless another leads to them" {
  listing = "# a.py\n{defers("b")}# b.py\n{defers("a")}# kit.py\n{defers("a")}"
  expect saved(listing, ran: ["a.py", "b.py"]).is_empty()
  expect saved(listing, ran: ["a.py", "b.py", "kit.py"]) == ["a", "b"]
}

test "a plugin keeps its package loaded, and what that imports" {
  listing = "{defers("kit")}# kit/fbx.py\n# kit/__init__.py\nimport heavy"
  expect saved(listing, ran: ["kit/__init__.py"]) == ["heavy", "kit"]
  expect saved(listing, ran: ["kit/fbx.py"]).is_empty()
}

test "an import in a function that didn't run is no route to a plugin" {
  listing = "{defers("heavy")}def load(): import a\nif x: load()\n# a.py\nimport heavy"
  expect saved(listing, ran: []) == ["heavy"]
  expect saved(listing, ran: ["a.py"]).is_empty()
}

test "what a listed function imports stays loaded, even if its file has no route" {
  listing = "{defers("heavy")}# a.py\ndef install(): import heavy"
  expect saved(listing, ran: []) == ["heavy"]
  expect saved(listing, ran: ["a.py install"]).is_empty()
}

test "a module can be saved though its own loading ran a listed function" {
  listing = "{defers("a")}# a.py\ndef setup(): import heavy\nsetup()"
  expect saved(listing, ran: ["a.py", "a.py setup"]) == ["a", "heavy"]
}

test "a file that can't be parsed stops the plan if it's shown loading" {
  listing = "{each("", "if x: import old")}\n# old.py\nx = = 1"
  expect saved(listing, ran: []).is_empty()
  expect saved(listing, ran: ["old.py"]) fails Refusal { message: "old.py:1: invalid syntax" }
}

// It may load before the entry's imports, or after them.
test "a plugin and the entry both keep their routes to a marked module" {
  listing = "{defers("a")}import heavy as h\n# a.py\nimport heavy\n# plugin.py\n{defers("b")}"
    + "# b.py\nimport heavy"
  expect saved(listing, ran: ["plugin.py"]) == ["a", "b"]
  expect saved(listing, ["heavy"], ran: ["plugin.py"]).is_empty()
}

test "a plugin may also load before the entry's package has finished" {
  listing =
    "# kit/__init__.py\nimport heavy\n# kit/app.py\n# plugin.py\n{defers("b")}# b.py\nimport heavy"
  program = Project(files_of(listing), timings.parse(small_times), "kit.app")
  record = Record(program, trace_of(["kit/app.py", "plugin.py"]))
  expect Advice(program, Marks { record }).plan.moved.size == 1
  expect Advice(program, Marks { record, side_effects: ["heavy"] }).plan.moved.is_empty()
}

test "a plugin's package is one more way in to a cycle that a guarded import tests" {
  guard = "try: import b\nexcept ImportError: pass"
  listing =
    "{defers("a")}# a.py\n{guard}\n# b.py\nimport kit\n# kit/__init__.py\nimport b\n# kit/fbx.py"
  expect saved(listing, ran: []) == ["a", "b", "kit"]
  expect saved(listing, ran: ["kit/fbx.py"]).is_empty()
}

test "a cycle's first route stays if a record shows it loading, though the log doesn't" {
  cycle = "# b.py\nX = 1\nfrom kit import Y\n# kit.py\nfrom b import X\nY = 2"
  listing = "{defers("a")}if x: import kit\n# a.py\nif x: import b\n{cycle}"
  log = "import time: 1 | 1 | a"
  expect saved(listing, measured: log, ran: []).has("a")
  expect saved(listing, measured: log, ran: ["b.py", "kit.py"]).is_empty()
}
