// The controls above the piano roll, and the hints below it.
import icons { Icon }
import ../editor { NoteValue }
import ../music/key { all_keys, estimate_key }
import ../music/melody { max_bars }
import ../music/spelling { key_name }
import ../studio

pub view Tools() {
  <div class="toolbar">
    <KeyPicker/>
    <BarStepper/>
    <div class="control" role="group" aria-label="Length of new notes">
      "New notes"
      <div class="segmented">
        for choice in NoteValue.all {
          <button
            aria-label={choice.label}
            aria-pressed={editor.note_value == choice}
            on.click={editor.choose_note_value(choice)}
          >
            {choice.symbol}
          </button>
        }
      </div>
    </div>
    if studio.song.pin_count() > 0 {
      <button class="ghost end" on.click={studio.change(song => song.clear_pins())}>
        <Icon name={icons.pin_off}/>"Clear {studio.song.pin_count().with_noun("pin", "pins")}"
      </button>
    }
  </div>
}

view KeyPicker() {
  fn choose(name: Str) {
    chosen = all_keys.first_where(key => key_name(key) == name)
    studio.change(song => song.chosen_key = chosen)
  }

  <label class="control">
    "Key"
    <select value={studio.song.chosen_key.map(key_name) else "estimate"} on.change={choose(value)}>
      <option value="estimate">"{key_name(estimate_key(studio.melody))} (estimated)"</option>
      for name in all_keys.map(key_name) { <option value={name}>{name}</option> }
    </select>
  </label>
}

view BarStepper() {
  <div class="control stepper">
    <button
      class="icon ghost"
      aria-label="Remove a bar"
      disabled={studio.song.bars == 1}
      on.click={studio.change(song => song.bars -= 1)}
    >
      <Icon name={icons.minus}/>
    </button>
    <output>{studio.song.bars.with_noun("bar", "bars")}</output>
    <button
      class="icon ghost"
      aria-label="Add a bar"
      disabled={studio.song.bars == max_bars}
      on.click={studio.change(song => song.bars += 1)}
    >
      <Icon name={icons.plus}/>
    </button>
  </div>
}

pub view Legend() {
  <p class="legend">
    <span>
      "Click to add or remove a note. Drag to move it, or pull its end. Double-click a chord to pin it."
    </span>
    <span class="swatch filled">"In the chord"</span>
    <span class="swatch">"Outside it"</span>
  </p>
}
