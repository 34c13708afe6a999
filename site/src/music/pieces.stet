// The melody as the page shows it. A note that's held under two chords may belong to only one of
// them, so notes are cut at each half bar.
import ./chord { Chord, pitch_class }
import ./key { Key }
import ./melody { Melody, Note }
import ./meter { Span }
import ./spelling { NoteName, note_over_chord, tone_names }

// `part` is as much of the note `whole` as lies in one half bar.
pub data Piece { whole: Note, part: Note, name: NoteName, belongs: Bool }

pub fn pieces_over(melody: Melody, span: Span, key: Key, chord: Chord) -> List<Piece> {
  claim result.map(piece => piece.part) == melody.within(span.start, span.end).notes
  claim every piece in result {
    piece.belongs == tone_names(key, chord).has(piece.name)
      and piece.belongs == chord.holds(piece.part.pitch)
      and piece.name.pitch_class() == pitch_class(piece.part.pitch)
  }

  var pieces = List<Piece>()
  for whole in melody.notes {
    part = whole.within(span.start, span.end) else continue
    shown = note_over_chord(key, chord, part.pitch)
    pieces.push(Piece { whole, part, name: shown.name, belongs: shown.belongs })
  }

  pieces
}
