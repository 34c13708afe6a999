import ../music/chord { Chord }
import ../music/spelling { root_text }
import ../studio

// A chord's name in the song's key, with its suffix set smaller.
pub view ChordSymbol(chord: Chord) {
  <span class="symbol">
    {root_text(studio.key, chord)}<span class="suffix">{chord.quality.suffix}</span>
  </span>
}
