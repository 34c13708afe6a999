// The panel that explains the selected chord, and pins it.
import icons { Icon }
import ../commands { step_to_chord }
import ../harmony/bill { Setting }
import ../harmony/cost { Item, points }
import ../harmony/preferences { Charge }
import ../music/chord { Chord }
import ../music/spelling { chord_name, numeral, root_text, tone_names }
import ../studio
import ./alternatives { Alternatives }
import ./parts { ChordSymbol, IconButton, MelodyChips }

pub view Inspector() {
  <aside class="panel inspector" aria-label="Selected chord">
    <Position/>
    <Heading chord={studio.selected_chord}/>
    <Costs setting={studio.setting} chord={studio.selected_chord}/>
    <Alternatives key={studio.selected}/>
  </aside>
}

view Position() {
  <div class="position">
    <h2>{studio.grid.half_bar_name(studio.selected)}</h2>
    <IconButton label="Previous chord" icon={icons.chevron_left} on.click={step_to_chord(-1)}/>
    <IconButton label="Next chord" icon={icons.chevron_right} on.click={step_to_chord(1)}/>
  </div>
}

view Heading(chord: Chord) {
  live is_pinned = studio.song.pins[studio.selected] is not none

  <div class="heading">
    <div class="name"><ChordSymbol chord={chord}/><small>{numeral(studio.key, chord)}</small></div>
    <button class.tinted={@is_pinned} on.click={studio.toggle_pin(chord)}>
      <Icon name={icons.pin}/>
      if @is_pinned { "Unpin" } else { "Pin" }
    </button>
    <p>
      "{root_text(studio.key, chord)} {chord.quality.label}: "
      <b>{tone_names(studio.key, chord).map(name => name.text()).join(" ")}</b>
    </p>
  </div>
}

view Costs(setting: Setting, chord: Chord) {
  live bill = setting.bill(chord)

  // With a pickup, the loop's last step may be in either half of the last bar.
  live last = studio.grid.half_bar_at(studio.steps - 1)
  live round_from = if studio.selected == (@last + 1) % studio.chords.size {
    ", at the end"
  } else {
    ""
  }

  live round_to = if studio.selected == @last { ", back at the start" } else { "" }

  <dl class="bill">
    <Line title="Holding the melody" items={@bill.melody}>
      <MelodyChips notes={setting.half_bar.notes} chord={chord}/>
      {reasons(@bill.melody.filter(item => item.points > 0))}
    </Line>
    <Line title="The chord itself" items={@bill.chord}>{reasons(@bill.chord)}</Line>
    <Line title="From {chord_name(studio.key, setting.before)}{@round_from}" items={@bill.arriving}>
      {reasons(@bill.arriving)}
    </Line>
    <Line title="On to {chord_name(studio.key, setting.after)}{@round_to}" items={@bill.leaving}>
      {reasons(@bill.leaving)}
    </Line>
    <div class="total">
      <dt>"Cost to the {studio.style.name} version"</dt><dd>"{@bill.total()}"</dd>
    </div>
  </dl>
}

view Line(title: Str, items: [Item], children: view()) {
  <div><dt>{title}<small>children()</small></dt><dd>"{points(items)}"</dd></div>
}

fn reasons(items: [Item]) -> Text {
  charges = Charge.all.filter(charge => items.any(item => item.charge == charge))
  charges.map(charge => charge.label).join(" · ")
}
