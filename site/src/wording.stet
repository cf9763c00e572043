// Phrases that several screens share.
import locale
import ../../share/tally { Tally }
import ../../src/firings { Tray }
import ../../src/progress { SetSummary }

pub fn tiles(count: Int) -> Text { count.with_noun("tile", "tiles") }

pub fn tiles_in_batches(tile_count: Int, batch_count: Int) -> Text {
  "{tiles(tile_count)} in {batch_count.with_noun("batch", "batches")}"
}

// An apprentice may have several sets in one motif.
pub fn set_name(motif: Str, number: Int) -> Text { "{motif}, Set {number}" }

// What to write on a batch's tray.
pub fn tray_mark(painter: Str, set_number: Int, number: Int) -> Text {
  "{painter}, Set {set_number}, Batch {number}"
}

// Tells a batch from everyone else's.
pub fn tray_name(tray: Tray) -> Text {
  "{tray.painter}'s batch {tray.batch.reference.number} of {set_name(tray.motif, tray.set_number)}"
}

pub fn success_rate(fired: Tally) -> Text {
  if fired.success_rate() is some(rate) { "{rate}%" } else { "None yet" }
}

pub fn outcomes(fired: Tally) -> Text {
  faults = fired.faults.with_noun("painting fault", "painting faults")
  losses = fired.all_kiln_losses.with_noun("kiln loss", "kiln losses")
  "{fired.still_good.with_commas()} accepted, {faults}, {losses}"
}

pub fn cracked_later(fired: Tally) -> Text { "{fired.late_cracks.with_commas()} cracked later" }

// What the apprentice should do now.
pub fn next_step(set: SetSummary) -> Text {
  to_start = set.plan.to_start
  match set.status {
    :finished => "The set is finished"
    :closed => "Closed, {tiles(set.plan.missing)} short"
    _ if to_start == 0 => "Wait for the kiln"
    _ if set.waiting + set.fired.total() == 0 => "Start {tiles(to_start)}"
    else => "Start {to_start.with_noun("more tile", "more tiles")}"
  }
}

pub fn due(set: SetSummary) -> Text {
  day = set.terms.due else return "No due date"
  if set.status is :overdue { "Was due {locale.date(day)}" } else { "Due {locale.date(day)}" }
}
