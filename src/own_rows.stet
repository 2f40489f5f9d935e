// Reads one officer's rows from a table that has everyone's. Each function's claim says that its
// result depends on no other row, which is what privacy.stet rests on.
import time { Date }
import server/store

pub type Numbered<V: Copy + Owned> = store.Table<(Text, Int), V>

// Their rows with numbers from `first` to `last`, in order.
pub fn between<V: Copy + Owned>(
  table: Numbered<V>,
  id: Str,
  first: Int,
  last: Int,
) -> List<((Text, Int), V)> {
  claim identical(result, listed(table, id, first, last))

  found = walk(table, id, first, last)
  spec wanted = listed(table, id, first, last)
  prove every row in found {
    any other in wanted { identical(row, other) }
  }

  proof same_members_sorted(found, wanted, (a, b) => a.0.1 < b.0.1)
  found
}

fn walk<V: Copy + Owned>(
  table: Numbered<V>,
  id: Str,
  first: Int,
  last: Int,
) -> List<((Text, Int), V)> {
  claim every i in 1..result.size { result[i - 1].0.1 < result[i].0.1 }
  claim every number: Int {
    if first <= number <= last and table.row((id, number)) is not none {
      result.map(row => row.0).has((id, number))
    }
  }

  claim every row in result {
    row.0.0 == id and first <= row.0.1 <= last and identical(table.row(row.0), some(row.1))
  }

  table.all().under(id).from((id, first)).through((id, last)).to_list()
}

pub fn all<V: Copy + Owned>(table: Numbered<V>, id: Str) -> List<((Text, Int), V)> {
  between(table, id, Int.min_value(), Int.max_value())
}

pub spec fn listed<V: Copy + Owned>(
  table: Numbered<V>,
  id: Str,
  first: Int,
  last: Int,
) -> [((Text, Int), V)] {
  claim every row in result {
    row.0.0 == id and first <= row.0.1 <= last and identical(table.row(row.0), some(row.1))
  }

  claim every number: Int {
    if first <= number <= last and table.row((id, number)) is not none {
      any row in result { row.0.0 == id and row.0.1 == number }
    }
  }

  claim every i in 1..result.size { result[i - 1].0.1 < result[i].0.1 }

  entries = table.entries()
  found = entries.filter(row => row.0.0 == id and first <= row.0.1 <= last)
  prove every i in 1..entries.size { entries[i - 1].0 < entries[i].0 }
  prove every j in 0..entries.size {
    every i in 0..j { entries[i].0 < entries[j].0 }
  }

  prove every j in 0..found.size {
    every i in 0..j { found[i].0 < found[j].0 }
  }

  found
}

pub spec fn are_same<V: Copy + Owned>(one: Numbered<V>, other: Numbered<V>, id: Text) -> Bool {
  every number: Int { identical(one.row((id, number)), other.row((id, number))) }
}

pub proof fn same_rows_list_alike<V: Copy + Owned>(one: Numbered<V>, other: Numbered<V>, id: Text) {
  claim every first: Int, last: Int {
    if are_same(one, other, id) {
      identical(listed(one, id, first, last), listed(other, id, first, last))
    }
  } by {
    (these, those) = (listed(one, id, first, last), listed(other, id, first, last))
    prove every row in these {
      any it in those { identical(row, it) }
    }

    prove every row in those {
      any it in these { identical(row, it) }
    }

    same_members_sorted(these, those, (a, b) => a.0.1 < b.0.1)
  }
}

// This isn't a lemma, since only code can suppose that `keys_in` returns.
pub fn same_rows_count_alike<V: Copy + Owned>(one: Numbered<V>, other: Numbered<V>, id: Text) {
  claim if are_same(one, other, id) { one.count_in(:under(id)) == other.count_in(:under(id)) }

  (these, those) = (one.keys_in(:under(id)), other.keys_in(:under(id)))
  prove if are_same(one, other, id) { identical(these, those) } by {
    prove every key in these { those.has(key) }
    prove every key in those { these.has(key) }
    same_members_sorted(these, those, (a, b) => a.1 < b.1)
  }
}

// ## Rows that are kept by day

pub type Dated<V: Copy + Owned> = store.Table<(Text, Date), V>

pub fn by_day<V: Copy + Owned>(table: Dated<V>, id: Str) -> List<((Text, Date), V)> {
  claim identical(result, listed_by_day(table, id))

  found = walk_days(table, id)
  spec wanted = listed_by_day(table, id)
  prove every row in found {
    any other in wanted { identical(row, other) }
  }

  proof same_members_sorted(found, wanted, (a, b) => a.0.1 < b.0.1)
  found
}

fn walk_days<V: Copy + Owned>(table: Dated<V>, id: Str) -> List<((Text, Date), V)> {
  claim every i in 1..result.size { result[i - 1].0.1 < result[i].0.1 }
  claim every day: Date {
    if table.row((id, day)) is not none { result.map(row => row.0).has((id, day)) }
  }

  claim every row in result { row.0.0 == id and identical(table.row(row.0), some(row.1)) }

  table.all().under(id).to_list()
}

pub spec fn listed_by_day<V: Copy + Owned>(table: Dated<V>, id: Str) -> [((Text, Date), V)] {
  claim every row in result { row.0.0 == id and identical(table.row(row.0), some(row.1)) }
  claim every day: Date {
    if table.row((id, day)) is not none {
      any row in result { row.0.0 == id and row.0.1 == day }
    }
  }

  claim every i in 1..result.size { result[i - 1].0.1 < result[i].0.1 }

  entries = table.entries()
  found = entries.filter(row => row.0.0 == id)
  prove every i in 1..entries.size { entries[i - 1].0 < entries[i].0 }
  prove every j in 0..entries.size {
    every i in 0..j { entries[i].0 < entries[j].0 }
  }

  prove every j in 0..found.size {
    every i in 0..j { found[i].0 < found[j].0 }
  }

  found
}

pub spec fn have_same_days<V: Copy + Owned>(one: Dated<V>, other: Dated<V>, id: Text) -> Bool {
  every day: Date { identical(one.row((id, day)), other.row((id, day))) }
}

pub proof fn same_days_list_alike<V: Copy + Owned>(one: Dated<V>, other: Dated<V>, id: Text) {
  claim if have_same_days(one, other, id) {
    identical(listed_by_day(one, id), listed_by_day(other, id))
  } by {
    (these, those) = (listed_by_day(one, id), listed_by_day(other, id))
    prove every row in these {
      any it in those { identical(row, it) }
    }

    prove every row in those {
      any it in these { identical(row, it) }
    }

    same_members_sorted(these, those, (a, b) => a.0.1 < b.0.1)
  }
}
