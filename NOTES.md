# Notes

## Open questions
1. A plugin is loaded by a name with no fixed start, and its classes are listed. If one of your tests has `import mesh`, does an import statement load it? I took any statement in SOURCE to count, so it isn't read whole, and its `from` imports can move. Counting only the statements that the entry leads to would protect it, but would also hold the helpers that plugins import.

## Rules that must always hold
1. A module is only counted as saved if nothing that's left in startup still loads it.
2. No module's time is counted twice, and a step saves exactly the time of the modules that it lists.
3. An import that a top-level statement, a decorator or a base class needs is never deferred.
4. A module that I marked as having side effects still loads during startup, in the same order among the marked ones. This has the limits that README.md gives under "What it can't see".
5. My program still works after I follow the plan: every function that uses a moved import is listed.
6. A saving isn't missed just because several imports have to move together. With `--min-saving`, that goes for a saving of at least the minimum: a small step that a later one needs joins it, and small steps aren't added together.
7. If a guarded import failed because a module was missing, and my program fell back, it still falls back after I follow the plan. This has the limits that README.md gives under "Optional modules", such as a call inside a `try`, and computed error types.
8. The rule for guarded imports changes nothing in the plan for a program that has none.
9. If I mark a library that my CSV lists, I only get a plan if startup has a route to it.
10. If an imported module's top level plainly calls a class, no import that its constructor uses is deferred.
11. If I change `sys.path` just above an import and restore it just below, that import still works after the plan.
12. No import moves into a function that my record lists, whatever else I ask for.
13. Without `--ran`, the rules for records change no answer.
14. No step in my plan saves less than the minimum that I gave.
15. Without `--min-saving`, or with 0, the rules for a minimum change no answer.
16. No `from` import moves out of a module that's read whole.
17. No import moves into a function that I registered to run at exit.
18. A file that startup never loads can't make a plan drop a marked module that my log shows loading.

## Other rules
- Startup is the entry module's top level and every function that it may reach, callbacks and decorated functions included. `--after-startup` is taken at its word, unless a record lists the function.
- In a file that a record shows loading, a function that it doesn't list counts as named by `--after-startup`. A literal doesn't, since no record can list one.
- A file that's shown loading with no route to it is a plugin. It and its packages stay loaded. If such files import each other in a cycle that no other one leads to, they all stay. A file that only a plugin imports has a route, so it can be saved.
- A plugin may load at any point in startup, so none of its imports that lead to a marked module move, and it's one more way in to a cycle. Its import also stays if any code names that attribute of an unknown object, since the loader may read it.
- A listed function doesn't show that its file loaded, and doesn't keep that file from being saved. If the file has no route, what its startup code imports stays loaded.
- If the source shows no call of a listed function, it may run while any module is loading, and a chain in `--explain` begins with it.
- Other modules may reach the entry as `__main__`. If a package hides the entry's file, that's also its name in `--after-startup`.
- If the entry is given as a file, the first route to a cycle or to a submodule that's read without being imported also stays for both ways to run it. That goes even for a file with relative imports.
- A module that's marked by `--side-effects` "stays put": no import of it moves, and nor does an import that may be the first to lead to it. Its own imports may move.
- A module isn't held for a call that it may make through a list of callbacks, even if the function imports a marked module. Only those with a route to that function stay.
- An import stays if it's inside another statement, is a star import, is never used, is in `__all__`, or is read by another module, even one that startup doesn't load.
- It stays if its name is bound again or declared `global`, or if its module calls `globals()`, `eval` or `exec`.
- It stays if a default value, a class body, an evaluated annotation or any main block needs it. A postponed or quoted annotation counts too, except on an undecorated function.
- It stays if a function that uses it calls `locals()`, `vars()` or `dir()`, or is in a class that would mangle a `__name` in it. It stays if a class with a `__del__` may lead to a use of it, even from its constructor, since imports fail once Python is exiting.
- All that's mentioned in the arguments of `atexit.register` counts as given to it, and so does what its own file assigns to a variable that's the first argument. That holds even if the call is never run, or is undone by `unregister`.
- A registered function may lead to any method that it names, of any class. All code that runs at exit may lead to its decorators' wrappers, and to the special or named methods of `self` and of an object that it names, as after `store = Store()`. That leaves out the object's constructor.
- For the rule on `sys.path`, any read or change is a mention, even in a class body, in a main block or on the import's own line. `from sys import path` itself isn't one, and a lambda's body is a function body.
- A module that's the argument of `getattr` or `hasattr` is read whole, even if the name is spelled out. So is one that's only tested, as in `if fbx:`. `vars(kit)` and `globals()` don't mention the modules that they'd find.
- A module that's read whole passes that on to each one that it star-imports, unless that one has a fixed `__all__`.
- For the rule on reading whole, `import_module` may load the packages on the way to its module, and the calling module if the name fits. `getmembers_static` counts as `getmembers`.
- `from a import x` stays if any code assigns `a.x`. The first route from a package to a submodule stays if the package binds that name to something else.
- A star import of a module whose `__all__` is computed may read any of its names, and load any of its submodules.
- After `import a.b` and `import a.c`, reading `a.f` counts as a use of both.
- A decorator or a base class holds an import even inside a function that runs later.
- The first route stays to a submodule that's read without being imported, and to circular imports that only work in one order. That includes a cycle that's closed by a function which may be called as a module loads, and one with `from package import name` if the package may bind the name to something other than its submodule.
- `from package import name` doesn't make that submodule an exception to the rule for guarded imports if the package may bind the name to something else, as with `fbx = None`. Nor does a star import, if `__all__` is computed or conditional.
- The exception for unconditional imports gives way where it would lose a fallback. If a imports b and then the SDK, and b imports a, then after a guarded `import a` has failed, `import b` succeeds without a. So an import makes no exception where a guarded one may have got into its cycle first, by another way. The same goes for `from a.b import c`, if a loads a.b.
- A guarded cycle keeps its ways in. Where there are several ways in to the tested modules of a cycle, every import that may lead to them stays, even in the entry. A tested package that imports its own submodule is such a cycle. A library's cycles are left out.
- An import in a class or a function that's defined in the body of a `try` is written in that body, wherever it's called from.
- Marking a package marks every module in it.
- A marked name is outside SOURCE unless SOURCE has a .py file for it or for a module in it, so a compiled module counts as a library. If several are refused for having no route, the message names the first given.
- A method may run once startup code has its class and names that attribute of anything. If the class has a library's base class, any of its methods may.
- Functions that are only listed in a literal, such as `READERS = [png]`, don't run until startup code reads it. `--after-startup` can name the literal.
- A list that's added with `+=`, and an enum's or a named tuple's values, count as read at once.
- `--after-startup` doesn't cover a function that a decorator, a class body or an imported module's top level plainly calls, or that such a function plainly calls in turn, even if it's nested. Nor does it cover the `__new__`, `__init__` and `__post_init__` of a class that they plainly call, its own or inherited, or what those plainly call in turn, even on `self`. It does cover a method that's called on any other object.
- A method's `self` is its first parameter, whatever that's named. `super().build()` and `Panel.build(self)` are calls on it too. A method that's overridden doesn't count, though with several bases it may.
- `import_module("a." + x)` may load any known module that begins so. With no fixed start, it may load any of the project's own.
- A name that a file imports `import_module` or `__import__` under counts as that function, in every rule.
- The imports chosen are those in modules that stay loaded. Imports inside a saved module are left alone.
- An import stays if startup only needs it for a module that the plan postpones, since rule 3 comes before rule 6. Planning again after following the plan finds that saving.
- `--min-saving` judges each step by what it saves in the plan without the option.
- A small step is only left out if that costs the plan less than the minimum, and takes no larger step below it. The last is tried first. One that can't be left out joins the first later step that needs it.
- A step that stays doesn't count a module that a left-out import still loads, and doesn't move an import that only such a module needed.
- With `--min-saving`, callbacks are only suggested if the plan would save at least that much more, with the same minimum for its steps.
- MS is digits with an optional point, so `.5` is accepted, and `+5`, `1e3` and `5.0000` aren't. Nor is one of 2^63 microseconds or more, which no times may add up to.
- One log is enough to say that a module never loads, though a run on another platform may load it.
- A module with no measured time counts as 0, but may still load. Only a log shows that it didn't, unless `import_module` may load it. `--library` then doesn't read it, and no route stays for its cycle or its readers. A record that shows it loading outranks the log.
- A log puts the imports of a module that `import_module` loads down to its caller. So if startup may make such a call, that module's imports aren't counted against the file that the log shows loading them. If one leads to a marked module, the first route to that file still stays.
- `sys`, `os.path` and `builtins` count as loaded if startup imports them, and never as saved. `os` is a module like any other.
- A module that a log lists twice has its longer time. A CSV may not list one twice.
- A file that Python can't parse is an error if startup is known to load it, as when a record shows that, and otherwise a note.
- An option that matches no module or function is an error.
- Folders with a dot in their name, site-packages, and links to folders aren't read as source. A link named *.py is an error unless it leads to a file inside SOURCE.
