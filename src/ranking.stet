// Decides which imports move together, and in what order.
import bitset { BitSet }

// Time that's only saved once all of `needs` have moved. The caller numbers the imports.
pub data Saving { needs: BitSet, micros: Int }

// Returns batches of imports, which between them make every saving. Each batch is what some saving
// still needs, and of those it saves the most for each import, given the batches before it.
pub fn batches(savings: [Saving]) -> List<List<Size>> {
  var ranked = List<List<Size>>(), open = still_open(savings, BitSet())
  while best_batch(open) is some(batch) {
    open = still_open(open, batch)
    ranked.push(batch.list())
  }

  ranked
}

// Returns what's left to save after a batch, and merges the savings that now need the same imports.
fn still_open(savings: [Saving], moved: BitSet) -> List<Saving> {
  var by_needs = Map<List<u64>, Saving>()
  for saving in savings {
    var needs = copy saving.needs
    needs.remove_all(moved)
    if needs.is_empty() or saving.micros == 0 { continue }
    key = copy needs.key()
    by_needs.get_or_insert(key, Saving { needs, micros: 0 }).micros += saving.micros
  }

  by_needs.values()
}

// A tie goes to the smaller batch, and then to the earlier saving.
fn best_batch(open: [Saving]) -> BitSet? {
  // A batch can only make a saving whose first import it has.
  var by_first_need = Map<Size, List<Size>>()
  for at, saving in open {
    first = saving.needs.first_from(0) else panic("an open saving needs some import")
    by_first_need.get_or_insert(first, []).push(at)
  }

  var best: Size? = none, best_micros = 0, best_size = 1
  for at, batch in open {
    size = batch.needs.count()
    var micros = 0
    for first in batch.needs.iter() {
      for other in by_first_need.get(first) else continue {
        if batch.needs.has_all(open[other].needs) { micros += open[other].micros }
      }
    }

    lead = i128(micros) * best_size - i128(best_micros) * size
    if lead > 0 or (lead == 0 and size < best_size) {
      best = at
      best_micros = micros
      best_size = size
    }
  }

  open[try best].needs
}
