const log = """
  import time: self [us] | cumulative | imported package
  import time:        30 |         30 | io
  import time:       200 |        200 |   os
  import time:       100 |        300 | site
  starting up
  import time:      9000 |       9000 |     numpy.core
  import time:      1000 |      10000 |   numpy
  50%import time:        40 |         40 |   struct
  import time:       500 |      10540 | mesh
  import time:        70 |         70 | window
  """

test "a log gives each module's own time, and what it was seen to load" {
  timings = parse(log)
  expect timings.micros.values() == [30, 200, 100, 9000, 1000, 40, 500, 70]
  expect timings.preloaded == ["io", "site"]
  expect timings.seen_loading.map((from, to) => "{from}>{to.join(",")}")
    == ["site>os", "numpy>numpy.core", "mesh>numpy,struct", ">mesh,window"]
}

test "a module that a log lists twice has one time" {
  timings = parse(
    "import time: 900 | 900 |     a.b\nimport time: 5 | 905 |   a\nimport time: 2 | 907 | a.b"
  )
  expect timings.micros.get("a.b") == 900
}

test "a CSV gives milliseconds, to the nearest microsecond" {
  timings = parse("module,ms\r\nmesh, 12.5\r\nnumpy,0.0016\r\n")
  expect timings.micros.keys() == ["mesh", "numpy"] and timings.micros.values() == [12_500, 2]
}

test "a time that makes no sense is refused" {
  time = each("-1", "fast", "nan", "inf", "1e300")
  expect parse("module,ms\nmesh,{time}") fails Invalid {
    message: "the time of mesh isn't a number of milliseconds",
  }

  expect parse("hello\nimport time: {time} | 1 | mesh") fails Invalid {
    message: "line 2 should have two times and a module's name",
  }
}

expect parse("module,ms\na,1\na,2") fails Invalid { message: "a is listed twice" }

expect parse("module,ms\na,9e15\nb,9e15") fails Invalid {
  message: "its times are too large to add up",
}

expect parse("module,ms\n") fails Invalid { message: "it has no load times" }
expect parse("mesh 12\npng 3\n") fails Invalid { .. }

test "a damaged log is read or refused" (position: u16, replacement: Ascii) {
  var bytes = copy log.bytes
  bytes[Int(position) % bytes.size] = replacement
  _ = parse(bytes.utf8_lossy()) catch _ {}
}

type Logged = site | runpy | io | mesh

test "nothing that's logged after the program's first import is Python's own" (
  rest: List<(Logged, Bool)>,
) {
  lines = rest.map(((module, is_nested)) => {
    "import time: 1 | 1 | {if is_nested { "  " } else { "" }}{module.name}"
  })

  expect parse("{log}\n{lines.join("\n")}").preloaded == ["io", "site"]
}
