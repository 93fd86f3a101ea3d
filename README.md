# Deferred Import Planner

`defer-imports` helps a Python program start sooner. It reads the program and its modules' measured load times, and prints a ranked plan of imports to move into the functions that use them. It only counts time that a move would really save, even if several imports have to move together. It parses the program with Python's own `ast` and `symtable`, and never runs or edits it.

Start with the example below. After it come the [options](#options), the [rules](#the-rules) that a plan follows, its [limits](#limits), and [what's proved](#whats-proved).

## Running it

Building needs Python 3.11 or later and a C compiler. Keep `out/defer-imports.foreign` beside the program.

    stet release -o out/defer-imports

example/ has a small preview tool that loads every converter before it shows a window. Make a copy to work on:

```sh
mkdir -p tmp/demo
cp -R example/. tmp/demo
```

**1. Measure startup.** Python logs how long each module takes to load. In your own program, end this run and the next as soon as the window is up, by returning or by `sys.exit`.

```sh
python3 -X importtime tmp/demo/preview.py 2> tmp/startup.log
```

**2. Record it.** Python lists the functions that really ran. Without a record, the planner takes every callback to run during startup, so a real program often saves nothing.

```sh
python3 -m trace --listfuncs tmp/demo/preview.py > tmp/ran.log
```

**3. Plan.** Loading crash_reports installs a hook, so it's marked as having side effects.

```sh
out/defer-imports tmp/demo tmp/startup.log --entry preview.py \
  --ran tmp/ran.log --side-effects crash_reports
```

You get a plan like this one, with your own machine's times and modules:

```
Startup loads 113 modules in 41.770 ms.
Moving 3 imports saves 4.524 ms, which leaves 37.246 ms.

Step 1: move 2 imports together to save 3.667 ms (3.667 ms so far)
  [1] preview.py:5: from converters import mesh
      into open_model (line 9)
  [2] preview.py:5: from converters import scene
      into open_model (line 9)
  Kept out only by [1] [2] together:
        2.897 ms  7 modules of xml
        0.229 ms  copy
        0.110 ms  3 modules of org
  Kept out by [2]:
        0.230 ms  converters.scene
  Kept out by [1]:
        0.201 ms  converters.mesh

Step 2: move 1 import to save 0.857 ms (4.524 ms so far)
  [3] preview.py:5: from converters import audio
      into open_sound (line 13)
  Kept out by [3]:
        0.513 ms  wave
        0.221 ms  converters.audio
  Kept out only by [1] [2] [3] together:
        0.123 ms  converters
```

**4. Make the moves.** Take each import from the top of its file, and put it at the top of every function that's listed for it. You'd do that in your editor, and then run your tests. Here it's a patch:

```sh
patch tmp/demo/preview.py <<'END'
@@ -5,2 +5,1 @@
-from converters import audio, mesh, scene
 from window import Window
@@ -9,2 +8,3 @@
 def open_model(path):
+    from converters import mesh, scene
     return scene.convert(path) if path.endswith(".scene") else mesh.convert(path)
@@ -13,2 +13,3 @@
 def open_sound(path):
+    from converters import audio
     return audio.convert(path)
END
```

**5. Measure again.** Make a new record too, since the old one shows the converters loading.

```sh
python3 -X importtime tmp/demo/preview.py 2> tmp/startup.log
python3 -m trace --listfuncs tmp/demo/preview.py > tmp/ran.log
out/defer-imports tmp/demo tmp/startup.log --entry preview.py \
  --ran tmp/ran.log --side-effects crash_reports
```

The first line now counts fewer modules, and the second says `No import that can move would save any of that.` In a larger program, this second plan may find more, since an import that was only needed while a postponed module loaded can now move too.

## Options

    defer-imports SOURCE TIMES --entry MODULE

| Argument | Meaning |
|-|-|
| `SOURCE` | The folder that the program's imports start from. |
| `TIMES` | A log of `python -X importtime`, or a CSV with the header `module,ms`. |
| `--entry MODULE` | The file, module or package in SOURCE that starts the program. |
| `--ran FILE` | A [record](#records) of what startup really ran. |
| `--after-startup FUNCTION` | A function that only runs later, or a pattern such as `'app.Window.on_*'`. It's for when you have no record, and a note suggests some. |
| `--side-effects MODULE` | A module or package that has to stay put. It's then said to be *marked*. |
| `--library FOLDER` | A folder such as site-packages. A log only shows the first module to import numpy, so without this, another library's import of it is missed. A note says how much is at stake. |
| `--min-saving MS` | Leave out the [steps that save less](#small-steps) than this many milliseconds, such as `5` or `0.25`. It may have three decimals. |
| `--explain` | Also say why each remaining import stays. |

`--ran`, `--after-startup`, `--side-effects` and `--library` can be repeated. The command exits with 1 for a mistake in its inputs, 2 for a bad command line or an unreadable file, and 3 if output was lost.

A CSV has each module's own time, without what it imports, as the made-up example/times.csv does. A log is better, since it also shows what libraries load.

## The rules

Only an unconditional top-level import moves, and only if startup doesn't need it. A star import stays, and so does a name that's in `__all__`. NOTES.md has the finer rules.

A *route* is a chain of imports that was found, by which startup may load a module. A module is saved when a plan leaves no route to it.

### Startup code

Startup is the entry's top level and every function that it may reach. That includes any callback or decorated function, unless `--after-startup` or a record rules it out.

A pattern for `--after-startup` that's too wide doesn't cover a function that an imported module's top level, a class body or a decorator plainly calls, or one that it plainly calls in turn, even if it's nested. If they call a class, as in `MAIN = Window()`, its own or inherited `__new__`, `__init__` and `__post_init__` run during startup. So does what those plainly call, including methods on `self`.

### Records

Several records count as one. Each has to show the entry's file loading, or there's no plan, and it exits with 1.

Only lines of this form are read. They may come from another machine, with `\` or `/`, and either line ending.

    filename: C:\preview\ui.py, modulename: ui, funcname: Window.show

The filename stands for each file in SOURCE whose path it ends with, in whole parts. The funcname `<module>` shows that the file loaded. `Window.show` lists that method of each class named Window in the file. If there's no such method, or no class is given, it lists every function named show there.

- A listed function is startup code, even if the source shows no call of it, or `--after-startup` names it. `--explain` says that it `ran during startup`, and a note gives any that the option names.
- In a file that's shown loading, each other function counts as if `--after-startup` named it. The plain calls that outrank that option outrank this too.
- In any other file, those functions are still guessed. A note names the modules.
- A file that's shown loading with no route to it is a *plugin*, and stays loaded whatever moves. Its own imports follow the usual rules, so a file that only it imports can be saved.
- Every other reason for an import to stay still applies.

### Marked modules

A marked module still loads during startup, in the same order among the marked ones.

A CSV can't show that one library imports another. So if you mark a name outside SOURCE, the CSV lists it or a module in it, and no startup route to that name is found, there's no plan, and it exits with 1. Give a log or `--library`.

An entry that's given as a file, such as `tool/app.py`, may be run as a script or by `python -m`, so marked modules keep their order for both. Everything else goes by `-m`, which loads the entry's packages first. So their time is never counted as saved, and a guarded import doesn't test them. If you only use `-m`, give the module's name, and more may move.

### Changes to sys.path

An import stays if its own file mentions `sys.path` both above it and below it, outside function bodies, by any name that the file imports it under. A folder may be on the path just for that import. If nothing else holds it, `--explain` says `comes between the uses of sys.path at app.py:3 and app.py:5`, with the nearest on each side.

### Optional modules

A program may find out whether a module works by trying to import it:

    try:
        import fbx
    except ImportError:
        fbx = None

If fbx's own `import sdk` moved into a function, that would succeed without the SDK. Source can't tell which modules may be missing, so there's one rule:

- An import, or an `import_module` call, is *guarded* if startup may run it and it's written in the body of a `try` that has a fallback.
- A *fallback* is a handler that's bare or names ImportError, ModuleNotFoundError, Exception or BaseException, alone or in a tuple, and whose last statement isn't `raise` or `sys.exit(...)`. A `with suppress(...)` of one of those four guards too.
- No import moves out of a module that a guarded import may load, directly or through other modules.
- The exceptions are the entry, and any module that it also loads through unconditional top-level imports alone, since the program can't start without those. Where it may, as after a package's own `fbx = None` or a failure partway around a cycle, the module is no exception. NOTES.md has those cases.
- If a module that's held so is in a cycle of your own imports, and there are several ways in to it, the imports that lead there stay too. Whether a guarded import fails can then depend on which way comes first.

For an import that only this rule keeps from moving, `--explain` says `is tested by the guarded import at app.py:2`. If several lead there, that's the first by path, and then by line.

### Modules that are read whole

Source can't tell which names `inspect.getmembers(mesh)` or `config.from_object(settings)` reads. So no `from` import moves out of a module that's *read whole*, which it is if either holds:

- Any code mentions it other than to name an attribute of it, as in an argument or a list.
- `import_module` may load it, from a file that uses `getmembers`, `vars`, `dir`, `__dict__`, or `getattr` with a computed name. If its name has no fixed start, only modules that no import statement loads count, and never the entry.

If nothing else holds the import, `--explain` says `may be needed where its module is read whole, at app.py:4`. If several places read it, that's the first by path, and then by line.

### Code that runs at exit

Imports can fail once Python is exiting. So whatever the options, no import moves into these, or into what they may lead to, and no note suggests that:

- A function that's given to `atexit.register`, by a call or as a decorator. If it calls `job.save()`, every method named save counts.
- A class that has a `__del__`, or inherits from one of io's streams, such as `io.StringIO`. All of a stream's methods count.

### The order of the steps

A step is the best of the groups of imports that some one module needs. Of those groups, it saves the most for each import moved, given the steps above it.

### Small steps

With `--min-saving 5`, each step saves at least 5 ms, however many imports it moves. The steps keep their order, and a last note says what the rest would add. The other notes are about the plan that's printed, and `--explain` lists the imports that were left out among those that stay.

A later step may count on a small one, if both have to move to keep some module out:

- If that matters little, the small step is left out, and the later one saves less than it did, since that module still loads.
- If the plan would lose 5 ms or more, or the later step would fall below 5 ms, the small step's imports move as part of the later one.

A step is judged by what it saves without the option, so there's still a step for each one that saved 5 ms there.

## Limits

Reading source can't show everything. After you follow a plan, run your tests and measure again. These are the known limits, by what you'd notice.

### A plan may break the program

If a move breaks a test, leave that import where it is, and mark its module with `--side-effects` or list its name in `__all__` before you plan again. Code can depend on an import unseen:

- By a name in a string, as with `mock.patch("app.numpy")`, `sys.modules["app"].numpy`, a pickle of a class under the name that it's imported by, or `get_type_hints` on a quoted alias or on an undecorated function with postponed annotations.
- By `eval(text, names)` where `names` is None, by `map(eval, …)`, or by a postponed annotation of a nested `singledispatch` function.
- By reading a submodule that only some other module imports, if the read goes through a variable, or the package has a conditional import of it that isn't taken. With a CSV, the same goes for one that only a library loads, as `xmlrpc.client` does `urllib.parse`. Import the submodule where you read it.
- By the order of a library's circular imports, even with `--library`. Mark that library.
- By a package's name for both an object and a submodule, as with `config = Config()` beside config.py, if imports of both move. Rename one.
- By side effects that you didn't mark, such as defining a subclass that `__subclasses__()` finds. Or by state that has changed before the import runs, such as `os.environ`, or a variable that reaches it through a second module.
- By any other change to `sys.path`: one that a function or another file makes, or that's made through a variable. So if an import between two changes loads a module of yours, that module's own imports can still move.

### A fallback may be lost

A plan can still lose the fallback for an [optional module](#optional-modules), or change when a missing module is noticed, in these cases:

- The `try` only calls a function, and the import is written elsewhere, as in `try: load_fbx()`.
- The import is in a function that only runs after startup, or in a library.
- The handler catches another error, such as OSError, or its types are computed, as by a variable or an alias.
- `suppress` has been renamed, or `import_module` has been renamed by an assignment or in another file.
- The handler ends with `raise` or `sys.exit(...)`, even if it may return before that. The error then comes at first use, without that handler's message.
- The fallback makes a later unconditional import of the same module work, as by adding to `sys.path`, or never gets that far.
- Two imports lead into a library's circular imports or its package, and the plan changes which comes first. A guarded one may then fail differently, or no longer leave behind what the other needs.
- The import is in a plugin, and its loader falls back when the plugin fails. A record doesn't make that import guarded.

In any of those cases, mark the library that may be missing with `--side-effects`, and the imports that first lead to it stay.

### A name may go missing from a module

Code that [reads a module whole](#modules-that-are-read-whole) can still miss a name in these cases:

- The name is bound by a plain `import heavy`, or it's a submodule of the module that's read.
- One file calls `import_module`, and another file or a library lists the names.
- The module's name has no fixed start, and an import statement loads the module too, even one in your tests. A relative name only has a fixed start with `__package__`.
- The module comes from `sys.modules`, `pkgutil`, or another module's names, as by `getattr(kit, name)`.

List such a name in its module's `__all__`, and its import stays. For a submodule, mark it with `--side-effects`.

### An import may fail at exit

An import can still move into [code that runs at exit](#code-that-runs-at-exit), or be first loaded there, in these cases:

- The function is registered by a helper of yours or a library's, or by `weakref.finalize`. Or the class inherits its `__del__` from a library's class other than io's.
- The class inherits its `__del__` through an alias, from a nested class or from a function's own class. Or a `__del__` calls a method of an object that its class doesn't lead to.
- The code is only reached through a variable, as in a list that's filled by `append`, or it's called by a library's base class, or by the `finally` of a suspended generator.
- The code has an import of its own, which only worked because startup had loaded that module.

Mark the module that such code needs with `--side-effects`, and it stays loaded.

### A marked module may be postponed, or load out of order

That can happen in these cases:

- A library imports it, the times are a CSV, and `--library` doesn't show that import. The planner only refuses a listed library that has no route at all. It still plans for one of SOURCE's own modules, a submodule of a marked package that has a route, a module that the CSV leaves out, and one that has another route, even under an `if` that isn't taken. Give a log.
- It's loaded by `pkgutil.resolve_name`, or by `import_module` under a name that isn't seen. Mark its loader too.
- A function imports it, and a module calls that function as it loads without importing its module, as through a list of callbacks. Mark the calling module too.
- It's a plugin, and the plan postpones its loader. A record doesn't show what loaded a plugin, so mark the loader.

### A saving may be overstated

Reading source can miss these:

- A call that a library makes on a plain object, or a metaclass on a subclass of a computed base or of a nested class. Likewise one through `sys.modules`, a mangled name such as `_Reader__load`, or a `getattr` that doesn't look like a choice of method. `--ran` shows such calls.
- The constructor of a class that's found by `getmembers`, or through a library's base class, as by `__subclasses__()`. Likewise a method that's found by `getmembers` or `vars`, one that a nested class inherits from one beside it, a `__subclasshook__`, and a module's `__getattr__` that's assigned. Use `--ran` for these too.
- A nested function that runs as its module loads with no plain call, such as the inner function of `@register("a")`, if `--after-startup` matches it. Narrow the pattern.
- A function that's run by `_thread.start_new_thread`, which a record leaves out. Start it with `threading`.
- An import that's made by a library's function, by a compiled module, or by `import_module` under a name that an assignment or another file gave it. Give a log and `--library`. Even that misses what a star import of a library's package loads, and a compiled module's import of what was already loaded. Mark such a module with `--side-effects`, and it isn't counted.
- A plugin that's loaded in an unseen way, and also has an import that can move, even in another plugin. Moving that import is taken to save it, so mark the plugin.
- The imports of a package in SOURCE that's a link to a folder. Plan from a copy that has the files.

The options and records can mislead too:

- `--after-startup` is taken at its word for a method that's called on any object but `self`, as in `MAIN.show()` or `self.menu.fill()`, for a property, and for a call through a variable. A record that lists the function outranks it.
- A record shows one run. If startup can go another way, as on first use or on another platform, record that too. A function that only runs then may otherwise take an import.
- A record must be made again when the code changes, since a new or renamed function is taken not to run.

### A saving may be missed

- A library that loads its parts lazily, as pydantic does, may be said to save almost nothing, above all with `--library`. Plan without that option too, or make the move and measure it.
- A CSV's rows that have no route are left out of the totals, with no note, as `json.decoder` is if only `json` is imported. Give a log or `--library`.
- With `--min-saving`, small steps aren't added together, even if they share a module. The last note says what they'd save, so try a lower minimum.
- The rule for guarded imports also holds modules that are always installed. `except Exception` around all of `main` guards each import that's written there, so move those imports out of the `try`.
- The rule for modules that are read whole may keep an import that nothing reads. In a large program, the rule for code that runs at exit can hold many that were safe to move. `--explain` shows these, and you can move one yourself.
- In a record, a library's file with the same name as yours may hold an import needlessly. `json/decoder.py` stands for your `decoder.py` too, which then counts as loaded. Delete the library's lines.
- A log puts a plugin's imports down to its loader, so they may count as loaded whatever moves. A CSV doesn't.

### The steps may not be in the best order

When three converters share libraries in pairs, no library needs all three to move. So that group isn't tried, though it may save more for each import. That affects the order of the steps, and not the total.

### A log or a record may be refused or misread

- A log is refused if the program prints the words `import time:` to standard error. Delete those lines.
- A log is refused if two threads import at once, since Python then logs a negative time. Workers that are started by spawn can make it understate the saving. Measure with no threads or workers.
- If the run is killed while a module is still loading, that module's imports may not move. End it by returning or by `sys.exit`.
- Python prints no record unless the run ends by returning or by `sys.exit`.
- A record is read as UTF-8. If your names aren't all ASCII, record with `python -X utf8` on Windows.

### A plan may be slow

Hundreds of lookups by a computed name in a very large namespace, as by `globals()[name]` or `getattr(api, kind)`, can take minutes. Put the lookup in one function that the others call.

## What's proved

The rules below are proved of what the planner found in your source, times, records and options. Finding it is only tested. If an import, a call or a read of a name was missed, a saving can be too high or too low, a marked module can be postponed, and following the plan can break your program. [Limits](#limits) gives the known cases.

The proofs end at the plan, before it's printed, and don't rule out a refusal or a crash.

These are proved of the savings:

- The routes include each import in startup code, and each load that was found in the log or in a library. A load in the log is only left out if startup code may call `import_module` for a module that imports it. Each plugin that was found has a route that no move takes away.
- A module is counted as saved only if startup had a route to it, and has none after the plan's moves.
- `sys`, `os.path` and `builtins` are never counted as saved.
- No module is counted twice, and a step's saving is the sum of its modules' measured times.
- No saving is missed because several imports have to move together. If some group of the imports that were found able to move would leave no route to a module that takes time, the plan saves that module.
- With `--min-saving`, that's only proved for a module whose own time is at least the minimum. It's only tested that a step is kept when its saving adds up from smaller modules, as a library's often does.
- No step saves less than the minimum.

These are proved of what moves:

- Only an unconditional top-level import moves, and never a star import.
- An import moves only if each read that was traced to it is inside a function that isn't startup code, and none is a decorator or a base class. The plan lists each of those functions.
- No import moves if `sys.path` is mentioned both above and below it in its file, outside function bodies.
- No `from` import moves out of a module that was found to be read whole.
- No import moves into a function that was found able to run at exit.
- Startup code includes the entry and its main block. It includes each module that startup code imports, each function that it calls or mentions by a name that was traced to it, and each class body that it defines.
- If startup code mentions a class, other than as a type, that class's special methods such as `__init__` are startup code. So is each of its methods whose name startup code reads as an attribute of anything.
- The only exceptions to those two are the functions and literals that `--after-startup` names, and the functions that a record doesn't list in a file that it shows loading.
- Each function that a record lists is startup code, and no import moves into it, whatever the other options are.

These are proved of marked modules and fallbacks:

- If you mark a library that your CSV lists, you only get a plan if startup has a route to it.
- No import that itself loads a marked module moves.
- If startup loads modules only by the routes, it loads the same marked modules after the plan's moves, and they begin to load in the same order. That holds whichever conditional imports are taken, and for a marked module that's reached through others. It holds for the routes that were found for a script, too.
- No import moves out of a module that a guarded import has a route to, with two exceptions: the entry and its packages, and what they load through unconditional top-level imports alone.
- If no import has a fallback, the rule for guarded imports makes none stay.

## What's only tested

It's only tested that the planner finds the right facts:

- It reads the source and the times, and finds the entry and what each import loads. It traces names and base classes, and finds the mentions of `sys.path` and the modules that are read whole.
- It reads and joins records, matches their lines to files and functions, and finds the plugins. A function that isn't listed can take an import, and without `--ran`, the rules for records change no answer.
- It finds the rest of the startup code, such as a decorated function, or a method that's called by a computed name or by a library's base class. It also finds the plain calls that `--after-startup` doesn't cover, such as a constructor's, and the uses that no dotted name spells out.
- It finds the routes of an entry that's run as a script.
- It puts a module's routes in the order that Python follows them, and tells which of them are sure to be followed. An import in a function is taken to run as its module begins to load, if it runs at all.
- It finds no needless routes, uses or startup code, and holds no import without need.

It's only tested that your program behaves as it did:

- A marked module still loads where a load in the log was left out of the routes.
- Marked modules finish loading in the same order. They also keep their order where a submodule calls its package's code, or where the entry is imported and so runs again.
- The program still works where a name is bound again, a submodule is read without being imported, or imports are circular.
- An import does the same in the function that takes it. That relies on finding the code that runs at exit.
- A fallback still happens. That relies on finding the imports that have one, what a tested module loads by calling its package's functions, the exceptions that have to give way, and the ways in to a cycle.

It's only tested that the plan is presented rightly:

- The steps are ranked as described, and the plan is printed as it was made.
- `--min-saving` is read correctly, the right steps are left out or joined, and the note says what that costs. Without the option, its rules change no answer.

The tests in src/command/ run the whole command on small programs. The scripts in test/ check plans against Python itself:

- test/follow_plans.py generates programs, edits them as each step says, and runs them. They have cycles, re-exports, star imports, libraries and callbacks, and it also asks whether more could plainly have been saved.
- test/try_idioms.py does the same with small programs that combine Python's idioms, such as each way to write `__all__`. Both also plan from records of real runs, and the first with `--min-saving`.
- test/keep_fallbacks.py follows plans with each library missing in turn.
- test/large.py plans 6,000 modules, in about a second.
- test/run.sh runs the example above, as it's shown.
