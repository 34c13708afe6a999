import ../music/chord { all_chords }
import ../music/meter { Meter }
import ../song { Song }
import ./harmonizer { Harmonizer }
import ./preferences { Style }

test "the bills add up to the version's cost, and no other chord has a smaller one" {
  (meter, pickup) = each((Meter.four_four, 0), (Meter.three_four, 3), (Meter.six_eight, 5))
  song = Song { ..Song.of_sample(:korobeiniki), meter, pickup }
  taste = Taste { key: song.key(), meter: song.meter, style: Style.all[each(0..3)] }
  version = song.version(Harmonizer(taste))
  var by_arrivals = 0, by_departures = 0
  for index, chord in version.chords {
    setting = Setting.at(taste, song.half_bars(), version.chords, index)
    bill = setting.bill(chord)
    expect all_chords.all(other => setting.bill(other).total() >= bill.total())
    by_arrivals += bill.total() - points(bill.leaving)
    by_departures += bill.total() - points(bill.arriving)
  }

  expect by_arrivals == version.cost and by_departures == version.cost
}
