// Takes the batches that save less than a minimum out of a ranking.
//
// A later batch may count on a small one, since a module only stays out once all of its routes have
// moved. So this chooses which savings to give up, and then finds the imports that the rest need.
import bitset { BitSet }
import ./ranking { Saving }

// For each saving, the batch that completes it, or none if no batch does.
type Makers = List<Size?>

// A batch that's below the minimum, and the savings that need any of its imports.
data Small { batch: Size, dependents: List<Size> }

// Returns all that each batch's savings need, even the imports that an earlier batch has too. A
// small batch is left empty.
pub fn trim(savings: [Saving], batches: [List<Size>], minimum: Int) -> List<BitSet> {
  // A saving that reaches the minimum by itself is never given up.
  claim every saving in savings {
    if saving.micros >= minimum and batches.any(batch => saving.counts_on(batch)) {
      any needs in result { needs.has_all(saving.needs) }
    }
  }

  var makers: Makers =
    savings.map(saving => batches.find_last_where(batch => saving.counts_on(batch)))
  var totals = List.filled(batches.size, 0)
  for at, maker in makers {
    if maker is some(batch) { totals[batch] += savings[at].micros }
  }

  var small = List<Small>()
  for batch in reverse 0..batches.size {
    if totals[batch] >= minimum { continue }
    var dependents = List<Size>()
    for at, saving in savings {
      if saving.counts_on(batches[batch]) { dependents.push(at) }
    }

    small.push(Small { batch, dependents })
  }

  give_up(edit makers, savings, small, totals, minimum)
  spec kept = makers
  for each in small {
    invariant keeps_makers(kept, makers, savings, 0)

    hand_on(edit makers, each)
  }

  var trimmed = List.filled(batches.size, BitSet())
  for at, maker in makers {
    invariant every done in 0..at {
      if makers[done] is some(batch) {
        batch < trimmed.size and trimmed[batch].has_all(savings[done].needs)
      }
    }

    if maker is some(batch) { trimmed[batch].add_all(savings[at].needs) }
  }

  trimmed
}

// Gives up all that depends on a small batch, if that's less than the minimum and takes no larger
// batch below it. That can free a small batch that was tried before, so it repeats.
fn give_up(edit makers: Makers, savings: [Saving], small: [Small], totals: [Int], minimum: Int) {
  claim keeps_makers(old makers, makers, savings, minimum)

  var left = copy totals, is_settled = false
  while not is_settled {
    is_settled = true
    for each in small {
      lost = each.dependents.filter(at => makers[at] is not none)
      if lost.is_empty() or lost.sum(at => savings[at].micros) >= minimum { continue }

      var after = copy left
      for at in lost {
        after[makers[at] else panic("it's still made")] -= savings[at].micros
      }

      if lost.any(at => makers[at] is some(batch) and after[batch] < minimum <= totals[batch]) {
        continue
      }

      for at in lost { makers[at] = none }
      left = after
      is_settled = false
    }
  }
}

// Gives a small batch's savings to the first later batch that counts on it, if it still has any.
fn hand_on(edit makers: Makers, small: Small) {
  claim makers.size == (old makers).size
  claim every at in 0..makers.size { (makers[at] is none) == ((old makers)[at] is none) }

  heir = small.dependents.filter_map(at => makers[at]).filter(batch => batch != small.batch).min()
  for at in small.dependents {
    if makers[at] == small.batch {
      makers[at] = heir else panic("a small batch is given up unless a later one counts on it")
    }
  }
}

// Whether each saving of at least the minimum that had a maker still has one.
spec fn keeps_makers(before: [Size?], after: [Size?], savings: [Saving], minimum: Int) -> Bool {
  after.size == before.size and every at in 0..min(before.size, savings.size) {
    if savings[at].micros >= minimum and before[at] is not none { after[at] is not none }
  }
}
