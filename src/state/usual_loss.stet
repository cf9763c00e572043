// The kiln's usual loss, which is all that an apprentice learns of other people's work.
part of state

// Everyone shares the kiln, so this one figure comes from everyone's latest batches. It takes no
// account of who painted them.
pub fn State.workshop_kiln_loss(self) -> KilnLoss {
  spec counted = @usual_loss_batches()
  claim result == min(filled_out(@likely_lost_in(counted), @painted_in(counted), 10, 50), 50)

  keys = @usual_loss_batches()
  var recent = Tally {}
  for done, key in keys {
    invariant recent.still_good + recent.late_cracks == @accepted_at_sorting(keys[..done])
    invariant recent.faults == @faults_in(keys[..done])
    invariant recent.late_cracks == @cracked_in(keys[..done])
    invariant recent.still_good + recent.faults + recent.all_kiln_losses
      == @painted_in(keys[..done])

    row = @batches.get(key) else never
    recent = recent.plus(inside(row).tally())
  }

  usual_kiln_loss(likely_lost(recent), recent.total())
}

// The keys of the last 100 batches to be sorted that aren't in an accident. That none comes twice
// is only tested.
fn State.usual_loss_batches(self) -> List<BatchKey> {
  claim result.size <= 100
  claim every key in result { @sorted_at(key) is not none and @saved_reason(key) is none }

  // Any other sorted batch is only left out for 100 that were sorted no earlier.
  claim every key: BatchKey {
    @sorted_at(key) is none
      or @saved_reason(key) is not none
      or result.has(key)
      or result.size == 100
  }

  claim every key: BatchKey {
    if @sorted_at(key) is some(earlier) and @saved_reason(key) is none and not result.has(key) {
      every other in result { @sorted_at(other) is some(later) and later >= earlier }
    }
  }

  // Every reply with a plan needs this, so it only looks as far back as the accidents make it.
  var reach: Size = batches_for_kiln_loss
  loop {
    newest = @newest_sorted(reach)
    var ordinary = newest.filter(key => @accident_of(key) is none)
    prove every j in 0..ordinary.size {
      every i in 0..j { @is_sorted_no_earlier(ordinary[i], ordinary[j]) }
    }

    if ordinary.size >= batches_for_kiln_loss or newest.size < reach {
      ordinary.truncate(batches_for_kiln_loss)
      return ordinary
    }

    reach *= 2
  }
}

// The keys of that many batches, including those in accidents, starting from the last to be sorted.
fn State.newest_sorted(self, count: Size) -> List<BatchKey> {
  claim every key in result { @sorted_at(key) is not none }
  claim every j in 0..result.size {
    every i in 0..j { @is_sorted_no_earlier(result[i], result[j]) }
  }

  claim every key: BatchKey {
    @sorted_at(key) is none or result.has(key) or result.size == count
  }

  claim every key: BatchKey {
    if @sorted_at(key) is some(earlier) and not result.has(key) {
      every other in result { @sorted_at(other) is some(later) and later >= earlier }
    }
  }

  @batches.all_by(it => it.sorted_at).reversed().limit(count).keys()
}
