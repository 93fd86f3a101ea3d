// Reads measured load times, from the log of `python -X importtime` or from a CSV.
import csv
import ./dotted
import ./plan { Micros }

pub data Timings {
  micros: Map<Text, Micros> = Map(),
  is_log: Bool = false,

  // Only a log has these two. What the entry module loaded is listed under "".
  seen_loading: Map<Text, List<Text>> = Map(),
  preloaded: List<Text> = [],  // Python loaded these before the program began.
}

pub data Invalid { message: Text }

const log_prefix = "import time:"

pub fn parse(text: Str) -> Timings {
  timings = if text.contains(log_prefix) { parse_log(text) } else { parse_csv(text) }
  if timings.micros.is_empty() { fail Invalid { message: "it has no load times" } }

  // Every later sum is a part of this one.
  var total = 0
  for _, micros in timings.micros {
    total = total.checked_add(micros)
      else fail Invalid { message: "its times are too large to add up" }
  }

  timings
}

data LogEntry { module: Text, micros: Micros, indent: Size }

// A module's line comes after those of the modules that it loaded, which are indented further.
fn parse_log(text: Str) -> Timings {
  var timings = Timings { is_log: true }, unclaimed = List<LogEntry>()
  for index, line in text.lines() {
    // The program's own messages go to the same stream, and may not end their lines.
    (_, some(cells)) = line.cut_text(log_prefix) else continue
    if cells.contains("self [us]") { continue }
    entry = parse_log_entry(cells)
      else fail Invalid { message: "line {index + 1} should have two times and a module's name" }

    // A module is listed again if its import is retried, or if its own package imports it.
    edit micros = timings.micros.get_or_insert(entry.module, 0)
    micros = max(micros, entry.micros)

    last_outside = unclaimed.find_last_where(other => other.indent <= entry.indent)
    for inner in unclaimed.split_off((last_outside else -1) + 1) {
      timings.seen_loading.get_or_insert(entry.module, []).push(inner.module)
    }

    unclaimed.push(entry)

    // Python's own startup ends with site, and then runpy if it was given -m. A later site is from
    // another process, such as a worker.
    is_first_site = entry.module == "site" and timings.preloaded.is_empty()
    is_runner = entry.module == "runpy" and unclaimed.size == 1
    if entry.indent == 1 and (is_first_site or is_runner) {
      timings.preloaded.append(unclaimed.split_off(0).map(each => each.module))
    }
  }

  timings.seen_loading[""] = unclaimed.map(entry => entry.module)
  timings
}

fn parse_log_entry(cells: Str) -> LogEntry? {
  [own, _, name] = cells.split('|').list() else return none
  if name.is_blank() { return none }
  LogEntry {
    module: name.trim(),
    micros: try Micros.of(try own.trim().to_int()),
    indent: name.size - name.trim_start().size,
  }
}

data Row { module: Text, ms: Text }
Row is csv.Csv

fn parse_csv(text: Str) -> Timings {
  rows = csv.decode<Row>(text, ',') catch e {
    fail Invalid { message: "it's neither a log of -X importtime nor a CSV of module,ms: {e}" }
  }

  var timings = Timings {}
  for row in rows {
    module = row.module.trim()
    if dotted.last(module).is_empty() { fail Invalid { message: "a row has no module's name" } }
    if timings.micros.has(module) { fail Invalid { message: "{module} is listed twice" } }
    timings.micros[module] = parse_ms(row.ms)
      else fail Invalid { message: "the time of {module} isn't a number of milliseconds" }
  }

  timings
}

fn parse_ms(text: Str) -> Micros? {
  ms = try text.trim().to_float()
  Micros.of(try (ms * 1000.0).round().to_int())
}
