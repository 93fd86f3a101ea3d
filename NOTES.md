# Notes

## Rules that must always hold
Each is subject to the limits that README.md gives.

1. A module is only counted as saved if nothing that's left in startup still loads it.
2. No module's time is counted twice, and a step saves exactly the time of the modules that it lists.
3. An import that a top-level statement, a decorator or a base class needs is never deferred. That includes one that a constructor uses, if an imported module's top level plainly calls its class.
4. A module that I marked as having side effects still loads during startup, in the same order among the marked ones. If my log shows it loading, a file that startup never loads can't make a plan drop it. If it's a library that my CSV lists, I only get a plan if startup has a route to it.
5. My program still works after I follow the plan. Every function that uses a moved import is listed, and an import still works if I change `sys.path` just above it and restore it just below. No `from` import moves out of a module that's read whole, and no import moves into a function that I registered to run at exit.
6. No step saves less than the minimum that I gave, if any, and no saving of at least that much is missed just because several imports have to move together. A small step that a later one needs joins it, and small steps aren't added together. Where this clashes with rule 3, rule 3 comes first.
7. If a guarded import failed because a module was missing, and my program fell back, it still falls back after I follow the plan.
8. No import moves into a function that my record lists, whatever else I ask for.

## Other rules
These are the ones that neither SPEC.md nor README.md gives.

### Source, times and options
- Folders with a dot in their name, site-packages, and links to folders aren't read as source. A link named *.py is an error unless it leads to a file inside SOURCE.
- A file that Python can't parse is an error if startup is known to load it, as when a record shows that, and otherwise a note.
- An option that matches no module or function is an error.
- Other modules may reach the entry as `__main__`. If a package hides the entry's file, that's also its name in `--after-startup`.
- One log is enough to say that a module never loads, though a run on another platform may load it.
- A module with no measured time counts as 0, but may still load. Only a log shows that it didn't, unless `import_module` may load it. `--library` then doesn't read it, and no route stays for its cycle or its readers. A record that shows it loading outranks the log.
- A log puts the imports of a module that `import_module` loads down to its caller. So if startup may make such a call, that module's imports aren't counted against the file that the log shows loading them. If one leads to a marked module, the first route to that file still stays.
- A module that a log lists twice has its longer time. A CSV may not list one twice.
- `sys`, `os.path` and `builtins` count as loaded if startup imports them. `os` is a module like any other.

### Startup code
- If startup code has a class that has a library's base class, any of its methods may run.
- Functions that are only listed in a literal, such as `READERS = [png]`, don't run until startup code reads it. `--after-startup` can name the literal, but a record never rules one out.
- A list that's added with `+=`, and an enum's or a named tuple's values, count as read at once.
- A method's `self` is its first parameter, whatever that's named. `super().build()` and `Panel.build(self)` are plain calls on it too. A method that's overridden doesn't count as called, though with several bases it may.
- `import_module("a." + x)` may load any known module that begins so. With no fixed start, it may load any of the project's own.
- A name that a file imports `import_module` or `__import__` under counts as that function, in every rule.

### Imports that stay
- Imports inside a saved module are left alone.
- An import stays if it's never used, or is read by another module, even one that startup doesn't load.
- It stays if its name is bound again or declared `global`, or if its module calls `globals()`, `eval` or `exec`.
- It stays if a default value, a class body, an evaluated annotation or any main block needs it. A postponed or quoted annotation counts too, except on an undecorated function.
- It stays if a decorator or a base class needs it, even inside a function that runs later.
- It stays if a function that uses it calls `locals()`, `vars()` or `dir()`, or is in a class that would mangle a `__name` in it.
- `from a import x` stays if any code assigns `a.x`. The first route from a package to a submodule stays if the package binds that name to something else.
- A star import of a module whose `__all__` is computed may read any of its names, and load any of its submodules.
- After `import a.b` and `import a.c`, reading `a.f` counts as a use of both.
- For the rule on `sys.path`, any read or change is a mention, even in a class body, in a main block or on the import's own line. `from sys import path` itself isn't one, and a lambda's body is a function body.

### Marked modules and the order of loading
- A marked module's own imports may move, but no import moves that may be the first to lead to it. Marking a package marks every module in it.
- A marked name is outside SOURCE unless SOURCE has a .py file for it or for a module in it, so a compiled module counts as a library. If several are refused for having no route, the message names the first given.
- The first route stays to a submodule that's read without being imported, and to circular imports that only work in one order. That includes a cycle that's closed by a function which may be called as a module loads, and one with `from package import name` if the package may bind the name to something other than its submodule.
- If the entry is given as a file, those first routes stay for both ways to run it, even if it has relative imports.

### Records and plugins
- A plugin's packages stay loaded with it. If files that are shown loading import each other in a cycle that no other one leads to, they're all plugins.
- A plugin may load at any point in startup, so none of its imports that lead to a marked module move, and it's one more way in to a cycle. Its import also stays if any code names that attribute of an unknown object, since the loader may read it.
- A listed function doesn't show that its file loaded, and doesn't keep that file from being saved. If the file has no route, what its startup code imports stays loaded.
- If the source shows no call of a listed function, it may run while any module is loading, and a chain in `--explain` begins with it.

### Guarded imports
- An import in a class or a function that's defined in the body of a `try` is written in that body, wherever it's called from.
- `from package import name` doesn't make that submodule an exception to the rule for guarded imports if the package may bind the name to something else, as with `fbx = None`. Nor does a star import, if `__all__` is computed or conditional.
- The exception for unconditional imports gives way where it would lose a fallback. If a imports b and then the SDK, and b imports a, then after a guarded `import a` has failed, `import b` succeeds without a. So an import makes no exception where a guarded one may have got into its cycle first, by another way. The same goes for `from a.b import c`, if a loads a.b.
- The ways in to a guarded cycle stay even if they're in the entry. A tested package that imports its own submodule is such a cycle.

### Modules that are read whole
- A module that's the argument of `getattr` or `hasattr` is read whole, even if the name is spelled out. So is one that's only tested, as in `if fbx:`. `vars(kit)` and `globals()` don't mention the modules that they'd find.
- A module that's read whole passes that on to each one that it star-imports, unless that one has a fixed `__all__`.
- For this rule, `import_module` may load the packages on the way to its module, and the calling module if the name fits. `getmembers_static` counts as `getmembers`.

### Code that runs at exit
- A class that has a `__del__` holds each import that it may lead to a use of, even from its constructor.
- All that's mentioned in the arguments of `atexit.register` counts as given to it, and so does what its own file assigns to a variable that's the first argument. That holds even if the call is never run, or is undone by `unregister`.
- All code that runs at exit may lead to its decorators' wrappers, and to the special or named methods of `self` and of an object that it names, as after `store = Store()`. That leaves out the object's constructor.

### The minimum
- MS is digits with an optional point, so `.5` is accepted, and `+5`, `1e3` and `5.0000` aren't. Nor is one of 2^63 microseconds or more, which no times may add up to.
- The last small step is the first that's considered for leaving out. One that can't be left out joins the first later step that needs it.
- A step that stays doesn't move an import that was only needed for a module which a left-out import still loads.
- Callbacks are only suggested if the plan would save at least the minimum more, with the same minimum for its steps.
