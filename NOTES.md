# Notes

## Open questions
- **Where does startup end?** The source doesn't say when the window appears. So startup is the entry module's top level and every function that it may reach, callbacks and decorated functions included. That can understate the savings. `--after-startup` names the functions that only run later, and is taken at its word.
- **How are load times given?** As the log of `python -X importtime`, or as a CSV of each module's own time.
- **How is a module marked as having side effects?** By `--side-effects MODULE`. "Stays put" is taken to mean that no import of it moves, and nor does an import that may be the first to lead to it. Its own imports may move.
- **What is the plan ranked by?** By the time saved for each import moved, given the steps above.

## Rules that must always hold
1. A module is only counted as saved if nothing that's left in startup still loads it.
2. No module's time is counted twice, and a step saves exactly the time of the modules that it lists.
3. An import that a top-level statement, a decorator or a base class needs is never deferred.
4. A module that I marked as having side effects still loads during startup, in the same order among the marked ones.
5. My program still works after I follow the plan: every function that uses a moved import is listed.
6. A saving isn't missed just because several imports have to move together.
