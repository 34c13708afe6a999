import icons { Icon }
import widgets/menus
import ./music/samples { Sample }
import ./song { Song }
import ./studio
import ./views/lanes { Lanes }
import ./views/roll { Roll }

// Below this many pixels for a step, chord names wouldn't fit, so the score scrolls.
const narrowest_step = 13

view Page() {
  <main class="page dark tint-{studio.style.name}">
    <header class="masthead">
      <h1>"Chords for " <em>"Your"</em> " Melody"</h1>
      <div class="row"><TuneMenu/></div>
    </header>
    <section class="panel" aria-label="Melody and chords">
      <div class="score">
        <div class="sheet" style.min-width="{(studio.song.steps() + 3) * narrowest_step}px">
          <Roll/>
          <Lanes/>
        </div>
      </div>
    </section>
  </main>
}

view TuneMenu() {
  <menus.Menu class="ghost">
    view label() { <Icon name={icons.list_music}/> "Tunes" }
    for sample in Sample.all {
      <menus.MenuItem on.click={studio.open(Song.of_sample(sample))}>{sample.title}</menus.MenuItem>
    }
  </menus.Menu>
}
