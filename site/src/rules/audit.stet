// Checks a count token by token. The census and the naive count both get their figures from here.
import ./network { Entry, size_of }

// `doubles` is how many of the `total` were tokens that had been counted already.
pub data Audit { total: Int = 0, missed: Int = 0, doubles: Int = 0 }

pub fn Audit.of(entries: [Entry], token_count: Size) -> Audit {
  claim result.total == size_of(entries)

  var is_counted = List.filled(token_count, false), total = 0, doubles = 0
  for entry in entries {
    total += entry.tokens.size
    for token in entry.tokens {
      if is_counted[token] { doubles += 1 }
      is_counted[token] = true
    }
  }

  Audit { total, missed: token_count - (total - doubles), doubles }
}

test "a total can be right while the count is wrong" {
  entries = [
    Entry { place: :island(0), tokens: [0, 3] },
    Entry { place: :island(1), tokens: [3, 3] },
  ]
  expect Audit.of(entries, 4) == Audit { total: 4, missed: 2, doubles: 2 }
  expect Audit.of(entries, 5) == Audit { total: 4, missed: 3, doubles: 2 }
  expect Audit.of([], 4) == Audit { total: 0, missed: 4, doubles: 0 }
}
