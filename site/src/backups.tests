import ./helpers { tune }
import ./song { Song }
import ./song_code { encode }

// What a tab sees of the browser's storage.
data Stored { saved: SavedShelf = SavedShelf {}, backups: Map<TuneId, Backup> = Map() }

type Deed = open_link | open_blank | open_line | change | name | delete | recover

// `lag` is how many of the latest saves the tab hasn't seen.
type Lag = Int where 0 <= it <= 4
data Step { deed: Deed, lag: Lag, line: u8 }
type Steps = List<Step> where it.size <= 30

// The expected tunes are kept in a plain map, which no tab can overwrite.
test "however saves overwrite each other, each tune is there once, as it was left" (steps: Steps) {
  var history: List<Stored> = [Stored {}], expected = Map<TuneId, Tune>(), deleted = Set<TuneId>()
  for number, step in steps {
    var seen = copy history[max(0, history.size - 1 - step.lag)]
    shelf = seen.saved.unpack()
    line = shelf.earlier.get(Int(step.line) % max(1, shelf.earlier.size))
    song = Song { melody: tune("C4-{number + 1}") }
    id = "tune {number}"

    // Of two changes to one tune at once, either may win, and the open tune is never deleted.
    target = if step.deed is :open_line | :delete { line else continue } else { shelf.current }
    is_outdated = expected.get(target.id) != target
    if is_outdated and step.deed is :open_line | :change | :name | :delete { continue }
    if deleted.has(shelf.current.id) and step.deed is :delete | :recover { continue }

    var made = List<Backup>()
    match step.deed {
      :open_link => {
        made = revise(edit seen.saved, it => it.save(id, song))
        expected[id] = Tune { id, code: encode(song) }
      }
      :open_blank => made = revise(edit seen.saved, it => it.save(id, Song {}))
      :open_line => {
        opened = target.song() else panic("every tune here can be read")
        made = revise(edit seen.saved, it => it.save(target.id, opened))
      }
      :change => {
        made = revise(edit seen.saved, it => it.save(target.id, song))
        expected[target.id] = Tune { ..target, code: encode(song) }
      }
      :name => {
        made = revise(edit seen.saved, it => it.rename(id))
        expected[target.id] = Tune { ..target, name: id }
      }
      :delete => {
        made = revise(edit seen.saved, it => it.delete(target.id))
        _ = expected.swap_remove(target.id)
        deleted.add(target.id)
      }
      :recover => {
        if not seen.backups.values().any(it => it.is_missing_from(seen.saved)) { continue }
        recover(edit seen.saved, seen.backups.values())
      }
    }

    var latest = Stored { ..history[history.size - 1], saved: seen.saved }
    for backup in made { latest.backups[backup.id] = backup }
    history.push(latest)

    recover(edit latest.saved, latest.backups.values())
    expect not latest.backups.values().any(it => it.is_missing_from(latest.saved))
    expect kept(latest.saved.unpack()).sorted_by(it => it.id[..])
      == expected.values().sorted_by(it => it.id[..])
  }
}

test "a tune that two tabs bring back at once gets one line" {
  waltz = Tune { id: "x", code: "2.100.flowing...G4-2.3-4.2" }
  start = pack(Shelf { current: Tune { id: "x" }, set_aside: [waltz] }, Map())
  var first = copy start, second = copy start
  made = revise(edit first, it => it.bring_back(waltz, "first"))
    + revise(edit second, it => it.bring_back(waltz, "second"))
  recover(edit second, made)
  expect second.unpack().lines() == [Tune { ..waltz, id: "second" }]
}
