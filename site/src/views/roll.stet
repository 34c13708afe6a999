// The piano roll: the melody, drawn over the notes of the chosen version's chords.
import ../editor
import ../music/chord { Chord, pitch_class }
import ../music/melody { Melody, highest_pitch, lowest_pitch }
import ../music/meter { Span }
import ../music/pieces { pieces_over }
import ../music/spelling { name_in_key }
import ../player
import ../studio

// The grid's rows count from 1, at the top.
fn row_of(pitch: Int) -> Int { highest_pitch - pitch + 1 }

fn is_black_key(pitch: Int) -> Bool { pitch_class(pitch) is 1 | 3 | 6 | 8 | 10 }

pub view Roll() {
  <Ruler/>
  <div class="frame">
    <Keyboard/>
    <div
      id="roll"
      class="roll grip-{editor.grip.name}"
      role="application"
      tabindex="0"
      aria-label="Piano roll. The arrow keys move, and Enter adds or removes a note."
      on.keydown={editor.key_down(event)}
      on.pointerdown={editor.pointer_down(event)}
      on.pointermove={editor.pointer_move(event)}
      on.pointerup={editor.pointer_up(event)}
      on.pointercancel={editor.cancel_press()}
      on.blur={editor.hide_cursor()}
      on.pointerleave={editor.hide_cursor()}
    >
      for pitch in lowest_pitch..=highest_pitch {
        if studio.key.has_pitch(pitch) { <div class="in-key" style.--row={row_of(pitch)}></div> }
      }
      for column in studio.columns key (column.half_bar, column.is_in_pickup) {
        <Column
          span={column.span}
          chord={studio.chords[column.half_bar]}
          melody={editor.shown_melody}
        />
      }
      <Lines/>
      <Markers/>
      <Cursor/>
      if editor.shown_melody.notes.is_empty() {
        <p class="invitation">"Click your tune in here, and the chords will follow."</p>
      }
    </div>
  </div>
}

view Ruler() {
  <div class="ruler" aria-hidden="true">
    for bar in 0..studio.grid.bars {
      <span style.--start={studio.grid.unwrapped(2 * bar).start}>"{bar + 1}"</span>
    }
  </div>
}

view Lines() {
  for step in 0..studio.steps {
    place = studio.grid.place_in_bar(step)
    if place % studio.meter.pulse == 0 {
      <div class="pulse" class.bar-line={place == 0} style.--start={step}></div>
    }
  }
}

view Keyboard() {
  <div class="keyboard" aria-hidden="true">
    for row in 0..=highest_pitch - lowest_pitch {
      pitch = highest_pitch - row
      <div
        class.black={is_black_key(pitch)}
        class.tonic={studio.key.degree(pitch) == 0}
        on.pointerdown={player.try_pitch(pitch)}
      >
        if studio.key.has_pitch(pitch) { {name_in_key(studio.key, pitch).text()} }
      </div>
    }
  </div>
}

// One half bar: a band for each of its chord's notes, and the melody on top.
view Column(span: Span, chord: Chord, melody: Melody) {
  for pitch in lowest_pitch..=highest_pitch {
    if chord.holds(pitch) {
      <div
        class="band"
        style.--row={row_of(pitch)}
        style.--start={span.start}
        style.--length={span.length()}
      ></div>
    }
  }
  for piece in pieces_over(melody, span, studio.key, chord) key piece.part.start {
    <div
      class="note"
      class.belongs={piece.belongs}
      class.sounding={player.playhead is some(step) and piece.whole.covers(step)}
      class.aimed={editor.aimed_note == piece.whole}
      class.short={piece.part.length == 1}
      class.long-name={piece.name.text().char_count() > 2}
      class.tied-back={piece.part.start > piece.whole.start}
      class.tied-on={piece.part.end() < piece.whole.end()}
      style.--row={row_of(piece.part.pitch)}
      style.--start={piece.part.start}
      style.--length={piece.part.length}
    >
      <span>{piece.name.text()}</span>
    </div>
  }
}

view Markers() {
  for span in studio.grid.spans(studio.selected) key span.start {
    <div class="selection" style.--start={span.start} style.--length={span.length()}></div>
  }
  if player.playhead is some(step) and step < studio.steps {
    <div
      class="playhead"
      key={step}
      style.--start={step}
      style.--seconds={player.step_seconds}
    ></div>
  }
}

// The note that a click would add, and the cursor's place for a screen reader.
view Cursor() {
  if editor.ghost is some(note) {
    <div
      class="preview"
      style.--row={row_of(note.pitch)}
      style.--start={note.start}
      style.--length={note.length}
    >
      {name_in_key(studio.key, note.pitch).text()}
    </div>
  }
  <span id="cursor" class="sr-only" aria-live="polite">
    if editor.cursor is some(spot) {
      "{name_in_key(studio.key, spot.pitch).text()}, {studio.grid.step_name(spot.step)}"
      if editor.grip != :nothing { ", on a note" }
    }
  </span>
}
