// Takes a project through each stage, from its names to a plan.
import ./anchors
import ./dotted
import ./exit_code
import ./guards
import ./hazards
import ./load_order
import ./loading
import ./names { Names }
import ./patterns
import ./plan { Micros, Plan }
import ./project { Code, Project }
import ./read_whole
import ./reads
import ./record { Record }
import ./routes { ImportId, ModuleId, Routes, moving_more_loads_less }
import ./runs
import ./startup { Startup }
import ./tested_cycles
import ./verdicts { Evidence, Verdict }

// What the user knows, and the source doesn't say.
pub data Marks {
  after_startup: List<Text> = [],
  side_effects: List<Text> = [],
  record: Record = Record {},
}

pub type Advice {
  pub readonly evidence: Evidence,
  pub readonly verdicts: List<Verdict>,
  pub readonly plan: Plan,
}
  // The plan moves no import that has to stay, and leaves no use without its import.
  claim every step in @plan.steps {
    every id in step.moves {
      @verdicts.get(id) is some(:move_into(functions)) and @evidence.allows(id, functions)
    }
  }

  // Each import has the verdict that the evidence gives, so none stays without a reason.
  claim @verdicts.size == @evidence.project.imports.size
  claim every id in 0..@verdicts.size { @verdicts[id] == @evidence.verdict(id) }

  // The plan is for all of the project's routes, and its measured times.
  claim loading.has_every_route(@plan.routes, @evidence.project, @evidence.startup)
  claim @plan.times == @evidence.project.modules.map(module => module.micros else 0)

  // What Python always has, such as sys, never counts as saved.
  claim every step in @plan.steps {
    every id in step.saved {
      @evidence.project.modules.get(id) is some(module) and not module.is_built_in()
    }
  }

  // The marked modules that startup loads are the same after the plan's moves, and in the same
  // order.
  claim runs.keeps_order(@plan.routes, @evidence.marked, @plan.moved)

  // What a guarded import may load keeps its imports, unless the entry can't start without it.
  claim guards.covers_guards(@evidence.tested, @evidence.project, @evidence.startup, @plan.routes)

  // No other choice among the imports that can move keeps out a measured module that the plan
  // leaves, unless it takes less than the minimum.
  claim every moves: Set<ImportId> {
    if every id in moves { @verdicts.get(id) is some(:move_into(_)) } {
      every module in 0..@plan.times.size {
        if @plan.times[module] >= max(@plan.min_saving, 1)
            and @plan.routes.loads(module, @plan.moved) {
          @plan.routes.loads(module, moves)
        }
      }
    }
  }

pub data Refusal { message: Text }

pub fn Advice.new(project: Project, marks: Marks, min_saving: Micros = 0) -> Advice {
  claim if succeeds { identical(result.evidence.project, project) }
  claim if succeeds { result.plan.min_saving == min_saving }

  // What startup code imports, mentions or runs as it's defined is startup code too.
  claim if succeeds { result.evidence.startup.is_complete(Names(project)) }
  claim if succeeds { result.evidence.startup.has_methods(Names(project)) }
  claim if succeeds {
    every code in result.evidence.startup.postponed {
      patterns.is_named_by(marks.after_startup, project, code)
        or marks.record.rules_out(project, code)
    }
  }

  // No import moves into a function that the record lists, whatever else is asked for.
  claim if succeeds {
    every verdict in result.verdicts {
      if verdict is :move_into(functions) {
        every code in functions { not marks.record.listed.has(code) }
      }
    }
  }

  // Code that startup never runs takes away no route that the log shows.
  claim if succeeds { result.evidence.startup.trusts_log(project) }

  // Each place that reads an imported name is among the uses of that import.
  claim if succeeds { reads.has_every_use(result.evidence.uses, Names(project)) }

  // Each module that's named with --side-effects is marked, along with all that's in it.
  claim if succeeds {
    every id in 0..project.modules.size {
      result.evidence.marked.has(id)
        == any name in marks.side_effects { dotted.is_within(project.modules[id].name, name) }
    }
  }

  // They keep their order if the entry is run as a script, too.
  claim if succeeds and loading.script_routes(project, result.evidence.startup) is some(other) {
    runs.keeps_order(other, result.evidence.marked, result.plan.moved)
  }

  // The rule for guarded imports holds nothing in a program that has none.
  claim if succeeds and project.imports.all(site => not site.written.has_fallback) {
    result.evidence.tested.is_empty() and result.evidence.ways_in.is_empty()
  }

  names = Names(project)
  running = Startup(names, marks.after_startup, marks.record) catch e {
    fail Refusal { message: "--after-startup {e.pattern} matches no function" }
  }

  routes = loading.routes_of(project, running)

  // The imports of a module that can't be read might undo any saving.
  is_loaded = loading.known_to_load(project, running, routes)
  for module, each in project.modules {
    if each.problem is some(message) and is_loaded[module] and running.runs(Code { module }) {
      fail Refusal { message }
    }
  }

  marked = anchors.marked_modules(project, marks.side_effects) catch e {
    fail Refusal { message: "--side-effects {e.name} matches no module" }
  }

  found = reads.find(names)
  script = loading.script_routes(project, running)
  anchored = anchors.held_imports(names, running, routes, script, marked)
  risky = hazards.find(names, routes, found, running.plugins)
  whole = read_whole.find(names)
  in_reach = found.loose_ends.modules_in_reach_at_exit(whole.keys(), running.plugins)
  at_exit = exit_code.find(names, in_reach)
  tested = guards.tested_modules(names, running, routes)
  in_cycles = tested_cycles.order_dependent(project, running, routes, tested)
  ways_in = load_order.first_routes(routes, in_cycles)

  // With no tested module, there's no way in to hold.
  proof no_way_in_to_nothing(ways_in, tested)

  evidence = Evidence {
    project,
    startup: running,
    uses: found.uses,
    marked,
    anchored,
    hazards: risky,
    tested,
    ways_in,
    read_whole: whole,
    at_exit,
  }

  Advice.from_evidence(evidence, routes, min_saving)
}

proof fn no_way_in_to_nothing(ways_in: Map<ImportId, ModuleId>, tested: Map<ModuleId, ImportId>) {
  require every _, module in ways_in { tested.has(module) }
  claim if tested.is_empty() { ways_in.is_empty() }
}

// Whether a name is a library's that a CSV lists, though startup has no route to it. Something that
// wasn't read may load it then, and any move might postpone it.
pub spec fn Advice.may_drop(self, name: Str) -> Bool {
  project = @evidence.project
  not project.has_log
    and (every module in project.modules {
      if dotted.is_within(module.name, name) { module.path is none }
    })
    and (any module in project.modules {
      dotted.is_within(module.name, name) and module.micros is not none
    })
    and not (project.find(name) is some(id) and @plan.routes.loads(id, Set()))
}

// Returns the first of the marked names that the plan might postpone unseen.
pub fn Advice.first_unrouted(self, side_effects: [Text]) -> Text? {
  claim result == side_effects.first_where(name => @may_drop(name))

  project = @evidence.project
  if project.has_log { return none }
  is_loaded = @plan.routes.loaded(Set())
  side_effects.first_where(name => {
    inside = project.modules.filter(module => dotted.is_within(module.name, name))
    inside.all(module => module.path is none)
      and inside.any(module => module.micros is not none)
      and not (project.find(name) is some(id) and is_loaded[id])
  })
}

spec fn spares_startup(verdict: Verdict, running: Startup) -> Bool {
  if verdict is :move_into(functions) {
    every code in functions { not running.runs(code) }
  } else {
    true
  }
}

fn Advice.from_evidence(take evidence: Evidence, routes: Routes, min_saving: Micros) -> Advice {
  proved require loading.has_every_route(routes, evidence.project, evidence.startup)
  proved require loading.keeps_built_ins(routes, evidence.project)
  proved require anchors.keeps_marked(routes, evidence.marked, evidence.anchored)
  proved require guards.covers_guards(evidence.tested, evidence.project, evidence.startup, routes)
  claim identical(result.evidence, evidence) and result.plan.min_saving == min_saving
  claim every verdict in result.verdicts { spares_startup(verdict, evidence.startup) }

  var decided = List<Verdict>(), movable = List<ImportId>()
  for next in 0..evidence.project.imports.size {
    invariant decided.size == next
    invariant every done in decided { spares_startup(done, evidence.startup) }
    invariant every id in 0..next { decided[id] == evidence.verdict(id) }
    invariant every id in 0..next { movable.has(id) or decided[id] is :stay(_) }
    invariant every id in movable {
      decided.get(id) is some(:move_into(functions)) and evidence.allows(id, functions)
    }

    verdict = evidence.verdict(next)
    if verdict is :move_into(_) { movable.push(next) }
    decided.push(verdict)
  }

  // Only measured time is counted.
  times: List<Micros> = evidence.project.modules.map(module => module.micros else 0)
  plan = Plan(routes, times, movable, min_saving)
  prove every moves: Set<ImportId> {
    if every id in moves { Set.of(movable).has(id) } {
      every module: ModuleId {
        if routes.loads(module, Set.of(movable)) { routes.loads(module, moves) }
      }
    }
  } by {
    moving_more_loads_less(routes, moves, Set.of(movable))
  }

  Advice { evidence, verdicts: decided, plan }
}
