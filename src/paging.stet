// Pages of a list whose items are numbered from 1, and are read from the newest back.

// `older` is what to pass as `from` for the next page, if there is one.
pub data Page { oldest: Int, newest: Int, older: Int? }

// Up to `size` of the `count` items, going back from the number `from`, or else from the newest.
pub fn page(count: Size, from: Int?, size: Size) -> Page {
  newest = (from else count).clamp(0, count)
  if newest <= size { return Page { oldest: 1, newest, older: none } }
  Page { oldest: newest - size + 1, newest, older: newest - size }
}

test page {
  0, none, 10             => Page { oldest: 1, newest: 0, older: none }
  10, none, 10            => Page { oldest: 1, newest: 10, older: none }
  11, none, 10            => Page { oldest: 2, newest: 11, older: 1 }
  11, 1, 10               => Page { oldest: 1, newest: 1, older: none }
  11, Int.max_value(), 10 => Page { oldest: 2, newest: 11, older: 1 }
  11, Int.min_value(), 10 => Page { oldest: 1, newest: 0, older: none }
}
