// The controls above the piano roll, and the hints below it.
import icons
import ../editor { NoteValue }
import ../music/key { all_keys, estimate_key }
import ../music/melody { max_bars }
import ../music/meter { Meter }
import ../music/spelling { key_name }
import ../studio
import ./parts { IconButton }
import ./tune_name { TuneName }

pub view Tools() {
  <div class="toolbar">
    // If another tab opens a different tune, a name that's half typed mustn't go to that one.
    <TuneName key={studio.tune_id}/>
    <div class="key"><KeyPicker/><Transposer/></div>
    <BarStepper/>
    <MeterPicker/>
    <PickupPicker/>
    <div class="editing"><NoteValuePicker/><Corrections/></div>
  </div>
}

view NoteValuePicker() {
  <div class="control" role="group" aria-label="Length of new notes">
    "New notes"
    <div class="segmented">
      for choice in NoteValue.all {
        <button
          aria-label={choice.label}
          aria-pressed={editor.note_value == choice}
          on.click={editor.choose_note_value(choice)}
        >
          {choice.symbol}
        </button>
      }
    </div>
  </div>
}

view Corrections() {
  <div class="corrections">
    <IconButton
      label="Undo"
      icon={icons.undo_2}
      disabled={not studio.can_undo}
      on.click={studio.undo_change()}
    />
    <IconButton
      label="Redo"
      icon={icons.redo_2}
      disabled={not studio.can_redo}
      on.click={studio.redo_change()}
    />
    <IconButton
      label="Clear the pins"
      icon={icons.pin_off}
      disabled={studio.song.pin_count() == 0}
      on.click={studio.change(song => song.clear_pins())}
    />
  </div>
}

view KeyPicker() {
  fn choose(name: Str) {
    chosen = all_keys.first_where(key => key_name(key) == name)
    studio.change(song => song.chosen_key = chosen)
  }

  <label class="control">
    "Key"
    <select value={studio.song.chosen_key.map(key_name) else "estimate"} on.change={choose(value)}>
      <option value="estimate">"{key_name(estimate_key(studio.melody))} (estimated)"</option>
      for name in all_keys.map(key_name) { <option value={name}>{name}</option> }
    </select>
  </label>
}

// Neither is disabled at the roll's edge, so that it keeps the focus, and can say what's in the
// way.
view Transposer() {
  <IconButton label="Transpose down" icon={icons.arrow_down} on.click={studio.transpose(-1)}/>
  <IconButton label="Transpose up" icon={icons.arrow_up} on.click={studio.transpose(1)}/>
}

view MeterPicker() {
  <label class="control">
    "Meter"
    <select value={studio.meter} on.change={studio.choose_meter(value)}>
      for meter in Meter.all { <option value={meter.name}>{meter.label}</option> }
    </select>
  </label>
}

view PickupPicker() {
  <label class="control">
    "Pickup"
    <select value={studio.song.pickup} on.change={studio.change(song => song.set_pickup(value))}>
      <option value="0">"None"</option>
      for eighths in 1..studio.meter.steps {
        <option value="{eighths}">{eighths.with_noun("eighth", "eighths")}</option>
      }
    </select>
  </label>
}

view BarStepper() {
  <div class="control stepper">
    <IconButton
      label="Remove a bar"
      icon={icons.minus}
      disabled={studio.song.bars == 1}
      on.click={studio.change(song => song.bars -= 1)}
    />
    <output>{studio.song.bars.with_noun("bar", "bars")}</output>
    <IconButton
      label="Add a bar"
      icon={icons.plus}
      disabled={studio.song.bars == max_bars}
      on.click={studio.change(song => song.bars += 1)}
    />
  </div>
}

pub view Legend() {
  <p class="legend">
    <span>
      "Click to add or remove a note. Drag to move it, or pull its end. Double-click a chord to pin it."
    </span>
    <span class="swatch filled">"In the chord"</span>
    <span class="swatch">"Outside it"</span>
  </p>
}
