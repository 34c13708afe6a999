// The controls for playing.
import icons { Icon }
import ../player
import ../song { Tempo, fastest_tempo, slowest_tempo }
import ../sound/arrangement { Pattern }
import ../studio

pub view Transport() {
  <div class="toolbar transport">
    <button class="tinted play" on.click={player.toggle()}>
      <Icon name={if player.is_playing { icons.square } else { icons.play }}/>
      if player.is_playing { "Stop" } else { "Play" }
    </button>
    <div class="control">
      <input
        type="range"
        aria-label="Tempo"
        min={slowest_tempo}
        max={fastest_tempo}
        value={studio.song.tempo}
        on.input={studio.slide_tempo(value)}
      />
      <span class="tempo">"{studio.song.tempo} bpm"</span>
    </div>
    <div class="control">
      <select
        aria-label="Accompaniment"
        value={studio.song.pattern}
        on.change={studio.change(it => it.pattern = value)}
      >
        for pattern in Pattern.all { <option value={pattern.name}>{pattern.title}</option> }
      </select>
    </div>
    <label class="control" data-tip="Go on to the next version each time round">
      <input
        type="checkbox"
        role="switch"
        checked={player.takes_turns}
        on.change={player.set_takes_turns(checked)}
        on.keydown.space={event.stop_propagation()}
      />
      "All three in turn"
    </label>
  </div>
}
