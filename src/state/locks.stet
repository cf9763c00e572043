// A batch is locked once it has been sorted, and so is any rest that's split from it afterward. Its
// painter can't edit or withdraw it, even as a master, since that could erase their own faults.
part of state

// The numbers of a set's locked batches.
fn State.locks_in(self, caller: Caller, set_id: Str) -> Set<Int> {
  locked_by(@open_history(caller, set_id))
}

// `history` is in the order that its table has, so a batch comes before any rest of it.
fn locked_by(history: [(Int, Version)]) -> Set<Int> {
  claim every (number, version) in history {
    if version.batch.stage is :sorted(_) { result.has(number) }
  }

  claim every number: Int {
    if result.has(number) {
      any (other, version) in history {
        (other == number and version.batch.stage is :sorted(_))
          or (result.has(other) and version.batch.loading?.rest == number)
      }
    }
  }

  var locked = Set<Int>(), rests = Set<Int>()
  for (number, version) in history {
    if version.batch.stage is :sorted(_) { locked.add(number) }

    // A batch names its rest for as long as it's loaded, but was split when it first did so.
    rest = version.batch.loading?.rest else continue
    is_split_here = rests.add(rest)
    if is_split_here and locked.has(number) { locked.add(rest) }
  }

  locked
}
