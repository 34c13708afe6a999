// "a1" is the tune a, with one bar.
fn draft_of(word: Str) -> Draft {
  Draft { id: word[..1], song: Song { bars: Int(word[1] - '0') } }
}

fn word_of(draft: Draft) -> Text { "{draft.id}{draft.song.bars}" }

// Goes through these drafts, undoes some, and deletes x. Returns what Undo and Redo then lead to.
fn after_deleting(words: Str, undone: Int) -> (Text, Text) {
  drafts = words.words().list().map(draft_of)
  var history = History<Draft>.new(), present = copy drafts[0]
  for draft in drafts[1..] { history.record(replace(edit present, draft)) }
  for _ in 0..undone { history.undo(edit present) }

  history = without_tune(history, present, "x")
  var past = List<Text>(), future = List<Text>()
  while history.undo(edit present) { past.push(word_of(present)) }
  for _ in past { history.redo(edit present) }
  while history.redo(edit present) { future.push(word_of(present)) }
  (past.join(" "), future.join(" "))
}

expect after_deleting("a1", 0) == ("", "")
expect after_deleting("a1 a2 b1 b2", 2) == ("a1", "b1 b2")
expect after_deleting("x1 x2 a1 x2 x3", 2) == ("", "")
expect after_deleting("a1 a2 x1 x2 b1 b2 x2 c1 c2", 3) == ("b1 a2 a1", "c1 c2")
expect after_deleting("a1 a2 x1 a2 a1 x1 a1 a3", 3) == ("a2 a1", "a3")
