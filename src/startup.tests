import ./patterns { UnknownFunction }
import ./samples { project_of, running, trace_of }

test "a callback may run, unless the user says that it's for later" {
  listing = "def on_open(): load()\ndef load(): pass\nButton(command=on_open)"
  expect running(listing) == ["app.load", "app.on_open"]
  expect running(listing, [each("app.on_open", "*.on_*")]).is_empty()
  expect running(listing, ["app.on_opne"]) fails UnknownFunction { pattern: "app.on_opne" }
}

test "a listed function runs, with no call in the source and whatever the patterns say" {
  listing = "def paint(): pass\ndef drop(): pass"
  expect running(listing, ran: ["app.py", "app.py paint"]) == ["app.paint"]
  expect running(listing, ["app.*"], ["app.py", "app.py paint"]) == ["app.paint"]
}

test "a function that isn't listed is only guessed if its file isn't shown loading" {
  listing =
    "import ui\ndef drop(): pass\nui.show(drop)\n# ui.py\ndef show(_): draw()\ndef draw(): pass"
  expect running(listing, ran: ["app.py"]) == ["ui.draw", "ui.show"]
  expect running(listing, ran: ["app.py", "ui.py show"]) == ["ui.draw", "ui.show"]
  expect running(listing, ran: ["app.py", "ui.py", "ui.py show"]) == ["ui.show"]
}

test "a record doesn't rule out a literal" {
  listing = "import ui\nREADERS = [ui.png]\nREADERS[0]()\n# ui.py\ndef png(): pass"
  expect running(listing, ran: ["app.py"]) == ["ui.png"]
}

test "a chain says how startup reaches a function" {
  names = Names(project_of("# app.py\ndef a(): b()\ndef b(): pass\na()"))
  chain = Startup(names, []).chain_to(Code { module: 0, scope: 2 })
  expect chain.map(code => names.project.full_name(code)) == ["app", "app.a", "app.b"]
}

test "a chain begins at a listed function if the source shows no call of it" {
  (call, expected) = each(("", "app.a > app.b"), ("a()", "app > app.a > app.b"))
  names = Names(project_of("# app.py\ndef a(): b()\ndef b(): pass\n{call}"))
  startup = Startup(names, [], Record(names.project, trace_of(["app.py a"])))
  chain = startup.chain_to(Code { module: 0, scope: 2 }).map(code => names.project.full_name(code))
  expect chain.join(" > ") == expected
}
