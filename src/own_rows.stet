// Reads one officer's rows from a table that has everyone's, so that a proof knows just which.
import server/store

pub type Numbered<V: Copy + Owned> = store.Table<(Text, Int), V>

// Their rows with numbers from `first` to `last`, in order.
pub fn between<V: Copy + Owned>(
  table: Numbered<V>,
  id: Str,
  first: Int,
  last: Int,
) -> List<((Text, Int), V)> {
  claim identical(result, listed(table, id, first, last))

  found = table.all().under(id).from((id, first)).through((id, last)).to_list()
  spec wanted = listed(table, id, first, last)
  prove every row in found {
    row.0.0 == id and first <= row.0.1 <= last and identical(table.row(row.0), some(row.1))
  }

  prove every row in found {
    any other in table.entries() { other.0 == row.0 }
  }

  prove every row in found {
    any other in table.entries() { identical(row, other) }
  }

  prove every row in found {
    any other in wanted { identical(row, other) }
  }

  prove every row in wanted {
    row.0.0 == id and first <= row.0.1 <= last and identical(table.row(row.0), some(row.1))
  }

  prove every row in wanted { found.map(it => it.0).has(row.0) }
  prove every row in wanted {
    any other in found { identical(row, other) }
  }

  prove every i in 1..found.size { found[i - 1].0.1 < found[i].0.1 }
  spec entries = table.entries()
  prove every i in 1..entries.size { entries[i - 1].0 < entries[i].0 }
  prove every j in 0..entries.size {
    every i in 0..j { entries[i].0 < entries[j].0 }
  }

  prove every j in 0..wanted.size {
    every i in 0..j { wanted[i].0 < wanted[j].0 }
  }

  prove every i in 1..wanted.size { wanted[i - 1].0.1 < wanted[i].0.1 }
  proof same_members_sorted(found, wanted, (a, b) => a.0.1 < b.0.1)
  found
}

pub fn all<V: Copy + Owned>(table: Numbered<V>, id: Str) -> List<((Text, Int), V)> {
  between(table, id, Int.min_value(), Int.max_value())
}

pub spec fn listed<V: Copy + Owned>(
  table: Numbered<V>,
  id: Str,
  first: Int,
  last: Int,
) -> [((Text, Int), V)] {
  table.entries().filter(row => row.0.0 == id and first <= row.0.1 <= last)
}
