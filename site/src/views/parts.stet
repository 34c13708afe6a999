// Small views that several others use.
import icons { Icon }
import ../music/chord { Chord }
import ../music/melody { Note }
import ../music/spelling { note_over_chord, root_text }
import ../studio

pub view IconButton(label: Str, icon: icons.Drawing, ...button) {
  <button class="icon ghost" aria-label={label} data-tip={label} ...><Icon name={icon}/></button>
}

// A chord's name in the song's key, with its suffix set smaller.
pub view ChordSymbol(chord: Chord) {
  <span class="symbol">
    {root_text(studio.key, chord)}<span class="suffix">{chord.quality.suffix}</span>
  </span>
}

// Some notes by name, filled in if they belong to the chord.
pub view MelodyChips(notes: [Note], chord: Chord) {
  <span class="chips">
    if notes.is_empty() { "a rest" }
    for note in notes key note.start {
      shown = note_over_chord(studio.key, chord, note.pitch)
      standing = if shown.belongs { "in" } else { "outside" }
      <span
        class="tone"
        class.belongs={shown.belongs}
        role="img"
        aria-label="{shown.name.text()}, {standing} the chord"
      >
        {shown.name.text()}
      </span>
    }
  </span>
}
