// The states that Undo and Redo go between.
import extra/undo { History }
import ./shelf { TuneId }
import ./song { Song }

pub data Draft { id: TuneId, song: Song }

// The same history without the steps of one tune, which isn't the one that's open.
pub fn without_tune(history: History<Draft>, present: Draft, id: TuneId) -> History<Draft> {
  past = reachable(copy history, present, id, (walked, draft) => walked.undo(edit draft))
  future = reachable(copy history, present, id, (walked, draft) => walked.redo(edit draft))
  drafts = past.reversed() + future[1..]

  var rebuilt = History<Draft>.new(), draft = copy drafts[drafts.size - 1]
  for before in drafts[..drafts.size - 1] { rebuilt.record(before) }
  for _ in future[1..] { rebuilt.undo(edit draft) }
  rebuilt
}

// The present, and then what each step leads to, apart from steps that would now change nothing.
fn reachable(
  take history: History<Draft>,
  take draft: Draft,
  left_out: TuneId,
  step: fn(edit History<Draft>, edit Draft) -> Bool,
) -> List<Draft> {
  var drafts: List<Draft> = [draft]
  while step(edit history, edit draft) {
    if draft.id != left_out and drafts.last() != draft { drafts.push(draft) }
  }

  drafts
}
