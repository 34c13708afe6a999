// The three versions, each as a row of chords under the piano roll.
import icons { Icon }
import ../harmony/preferences { Style }
import ../music/chord { Chord }
import ../music/meter { Column }
import ../music/spelling { chord_name, numeral }
import ../player
import ../studio
import ./parts { ChordSymbol }

pub view Lanes() {
  for style in Style.all { <Lane style={style}/> }
}

view Lane(style: Style) {
  live version = studio.versions[Int(style)]
  live is_chosen = studio.style == style

  <div
    class="lane tint-{style.name}"
    class.chosen={@is_chosen}
    role="group"
    aria-label="{style.title} version"
  >
    <div class="heading">
      <button class="plain title" aria-pressed={@is_chosen} on.click={studio.choose_style(style)}>
        {style.title}
      </button>
      <span class="wide-only">{style.summary}</span>
      <span class="cost">"cost {@version.cost}"</span>
    </div>
    <div class="chords">
      for column in studio.columns key (column.half_bar, column.is_in_pickup) {
        <ChordButton style={style} column={column} chord={@version.chords[column.half_bar]}/>
      }
    </div>
  </div>
}

// A chord that spans the loop's end has a button at each end.
view ChordButton(style: Style, column: Column, chord: Chord) {
  live index = column.half_bar
  live is_pinned = studio.song.pins[@index] is not none
  live name = chord_name(studio.key, chord)
  live degree = numeral(studio.key, chord)
  live place = if column.is_in_pickup { ", in the pickup" } else { "" }
  live label = "{studio.grid.half_bar_name(@index)}{@place}: {@name}"

  fn select() {
    studio.choose_style(style)
    studio.select(@index)
    player.try_chord(chord)
  }

  <button
    class="plain chord"
    class.opens-bar={studio.grid.place_in_bar(column.span.start) == 0}
    class.closes-bar={studio.grid.place_in_bar(column.span.end) == 0}
    class.wordy={@name.char_count() > 3 or @degree.char_count() > 4}
    class.sounding={player.sounding_half_bar == @index}
    class.pinned={@is_pinned}
    style.--length={column.span.length()}
    aria-label={if @is_pinned { "{@label}, pinned" } else { @label }}
    aria-current={studio.style == style and studio.selected == @index}
    on.click={select()}
    on.dblclick={studio.toggle_pin(chord)}
  >
    // The key makes a new element for a new chord, which flashes to show what has been rearranged.
    <span class="flash" key={chord.id()}></span>
    <ChordSymbol chord={chord}/>
    <span class="numeral">{@degree}</span>
    if @is_pinned { <Icon class="pin" name={icons.pin}/> }
  </button>
}
