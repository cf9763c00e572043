// Which batches are locked, so that their painter can't erase their faults.
part of state

// Which of a set's batches have ever been sorted, or were split from one of those afterward.
// `history` is in the order that its table has, so a batch comes before any rest of it.
fn once_sorted_in(history: [(Int, Version)]) -> Set<Int> {
  claim every (number, version) in history {
    if version.batch.stage is :sorted(_) { result.has(number) }
  }

  claim every number: Int {
    if result.has(number) {
      any (other, version) in history {
        (other == number and version.batch.stage is :sorted(_))
          or (result.has(other) and version.batch.loading?.rest == number)
      }
    }
  }

  var once_sorted = Set<Int>(), rests = Set<Int>()
  for (number, version) in history {
    if version.batch.stage is :sorted(_) { once_sorted.add(number) }

    // A batch names its rest for as long as it's loaded, but was split when it first did so.
    rest = version.batch.loading?.rest else continue
    is_split_here = rests.add(rest)
    if is_split_here and once_sorted.has(number) { once_sorted.add(rest) }
  }

  once_sorted
}
