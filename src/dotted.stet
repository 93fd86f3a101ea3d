// Python's dotted names, such as converters.mesh.

// Returns "" for a name with no dot.
pub fn parent(name: Str) -> Str {
  (before, after) = name.cut_last('.')
  if after is none { "" } else { before }
}

pub fn last(name: Str) -> Str { name.cut_last('.').1 else name }

// Either name may be empty.
pub fn join(outer: Str, inner: Str) -> Text {
  if outer.is_empty() or inner.is_empty() { outer + inner } else { "{outer}.{inner}" }
}

// Whether `name` is `outer`, or something inside it.
pub fn is_within(name: Str, outer: Str) -> Bool {
  name.strip_prefix(outer) is some(rest) and (rest.is_empty() or rest.starts_with("."))
}

// Whether a class would mangle it.
pub fn is_private(name: Str) -> Bool { name.starts_with("__") and not name.ends_with("__") }

// As __init__ is.
pub fn is_special(name: Str) -> Bool { name.starts_with("__") and name.ends_with("__") }

// Returns the packages that a module is in, outermost first, and then the module.
pub fn lineage(name: Str) -> List<Text> {
  var names = List<Text>()
  for at, byte in name.bytes {
    if byte == '.' { names.push(name[..at]) }
  }

  names.push(name)
  names
}

expect parent("a.b.c") == "a.b" and parent("a") == ""
expect last("a.b.c") == "c" and last("a") == "a"
expect join("a", "b") == "a.b" and join("", "b") == "b" and join("a", "") == "a"
expect is_within("a.b", "a") and is_within("a", "a") and not is_within("ab", "a")
expect lineage("a.b.c") == ["a", "a.b", "a.b.c"]
expect lineage(".a") == ["", ".a"]
