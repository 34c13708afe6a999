// The three versions, each as a row of chords under the piano roll.
import ../harmony/preferences { Style }
import ../music/chord { Chord }
import ../music/spelling { numeral }
import ../studio
import ./symbol { ChordSymbol }

pub view Lanes() {
  for style in Style.all { <Lane style={style}/> }
}

view Lane(style: Style) {
  live version = studio.versions[Int(style)]
  live is_chosen = studio.style == style

  <div
    class="lane tint-{style.name}"
    class.chosen={@is_chosen}
    role="group"
    aria-label="{style.title} version"
  >
    <div class="heading">
      <button class="plain title" aria-pressed={@is_chosen} on.click={studio.choose_style(style)}>
        {style.title}
      </button>
      <span class="wide-only">{style.summary}</span>
      <span class="cost">"cost {@version.cost}"</span>
    </div>
    <div class="chords">
      for index, chord in @version.chords key index { <ChordButton style={style} chord={chord}/> }
    </div>
  </div>
}

view ChordButton(style: Style, chord: Chord) {
  <button class="plain chord" on.click={studio.choose_style(style)}>
    // The key makes a new element for a new chord, which flashes to show what has been rearranged.
    <span class="flash" key={chord.id()}></span>
    <ChordSymbol chord={chord}/>
    <span class="numeral">{numeral(studio.key, chord)}</span>
  </button>
}
