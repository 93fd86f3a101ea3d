// Decides which imports move together, and in what order.
import bitset { BitSet }

// Time that's only saved once all of `needs` have moved. The caller numbers the imports.
pub data Saving { needs: BitSet, micros: Int } where micros >= 0

pub spec fn Saving.waits_for(self, id: Int) -> Bool { @micros > 0 and @needs.has(id) }

pub fn Saving.counts_on(self, batch: [Size]) -> Bool {
  @micros > 0 and batch.any(id => @needs.has(id))
}

// Returns batches of imports, which between them make every saving. Each batch is what some saving
// still needs, and of those it saves the most for each import, given the batches before it.
pub fn batches(savings: [Saving]) -> List<List<Size>> {
  claim every saving in savings {
    every id: Size {
      if saving.waits_for(id) {
        any batch in result { batch.has(id) }
      }
    }
  }

  var ranked = List<List<Size>>(), open = still_open(savings, BitSet())
  while best_batch(open) is some(batch) {
    invariant every saving in savings {
      every id: Size {
        if saving.waits_for(id) {
          (any done in ranked { done.has(id) }) or any left in open { left.waits_for(id) }
        }
      }
    }

    open = still_open(open, batch)
    ranked.push(batch.list())
  }

  ranked
}

// Returns what's left to save after a batch, and merges the savings that now need the same imports.
fn still_open(savings: [Saving], moved: BitSet) -> List<Saving> {
  claim every saving in savings {
    every id: Size {
      if saving.waits_for(id) {
        moved.has(id) or any left in result { left.waits_for(id) }
      }
    }
  }

  var by_needs = Map<List<u64>, Saving>()
  for at, saving in savings {
    invariant every done in savings[..at] {
      every id: Size {
        if done.waits_for(id) {
          moved.has(id) or any _, left in by_needs { left.waits_for(id) }
        }
      }
    }

    var needs = copy saving.needs
    needs.remove_all(moved)
    if needs.is_empty() or saving.micros == 0 { continue }
    key = copy needs.key()
    if edit by_needs.get(key) is some(same) {
      same.needs.add_all(needs)  // This adds nothing, but proofs don't know what a key is.
      same.micros += saving.micros
    } else {
      by_needs[key] = Saving { needs, micros: saving.micros }
    }
  }

  by_needs.values()
}

// A tie goes to the smaller batch, and then to the earlier saving.
fn best_batch(open: [Saving]) -> BitSet? {
  claim (result is none) == open.is_empty()

  // A batch can only make a saving whose first import it has.
  var by_first_need = Map<Size, List<Size>>()
  for at, saving in open {
    first = saving.needs.first_from(0) else panic("an open saving needs some import")
    by_first_need.get_or_insert(first, []).push(at)
  }

  var best: Size? = none, best_micros = 0, best_size = 1
  for at, batch in open {
    size = batch.needs.count()
    var micros = 0
    for first in batch.needs.iter() {
      for other in by_first_need.get(first) else continue {
        if batch.needs.has_all(open[other].needs) { micros += open[other].micros }
      }
    }

    lead = i128(micros) * best_size - i128(best_micros) * size
    if best is none or lead > 0 or (lead == 0 and size < best_size) {
      best = at
      best_micros = micros
      best_size = size
    }
  }

  open[try best].needs
}
