// Every change to a set's batches, in words.
import widgets/relative_time { RelativeTime }
import ../../src/history { Change }
import ./wording { outcomes, tiles }

fn describe(change: Change, batch: Str) -> Text {
  match change {
    :logged(count) => "logged {batch}, of {tiles(count)}"
    :recounted(was, now) => "recounted {batch} from {was} to {tiles(now)}"
    :details_edited => "changed {batch}'s day or note"
    :withdrawn(count) => "withdrew {batch}, of {tiles(count)}"
    :sorted(fired) => "sorted {batch} into {outcomes(fired)}"
    :corrected(was, now) => "corrected {batch} to {outcomes(now)}. It was {outcomes(was)}"
    :remark_edited => "changed the remark on {batch}"
    :cracked(0, now) => "recorded that {tiles(now)} of {batch} cracked later"
    :cracked(was, 0) => "removed {batch}'s {was.with_noun("late crack", "late cracks")}"
    :cracked(was, now) =>
      "changed {batch}'s late cracks from {was.with_commas()} to {now.with_commas()}"
    :taken_back(fired) => "took back {batch}'s outcomes, which were {outcomes(fired)}"
    :loaded(count) => "loaded {batch}, of {tiles(count)}, into the kiln"
    :taken_out => "took {batch} out of the kiln"
    :split(was, now, rest) =>
      "split {batch}, keeping {now} of its {tiles(was)}. The rest became batch {rest}"
    :split_off(count, from) => "split {batch}, of {tiles(count)}, off from batch {from}"
  }
}

pub view HistoryList(set_id: Text) {
  live loaded = Server.history.of_set(set_id)

  entries = @loaded else return

  if entries.is_empty() { <p class="empty">"Nothing has happened yet."</p> }
  <ul class="list history">
    for entry in entries key (entry.number, entry.revision, entry.change) {
      <li>
        <div>
          <p><strong>{entry.by}</strong> " {describe(entry.change, "batch {entry.number}")}."</p>
          <small>
            <span class="author">
              if entry.is_by_painter { "The painter" } else { "A master" }
            </span>
            " · "
            <RelativeTime at={entry.at} is_past={true}/>
          </small>
        </div>
      </li>
    }
  </ul>
}
