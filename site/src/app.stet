import widgets/toasts
import widgets/tooltips
import ./commands
import ./links
import ./sound/speaker { BrowserSpeaker, Speaker }
import ./studio
import ./views/inspector { Inspector }
import ./views/lanes { Lanes }
import ./views/masthead { Masthead }
import ./views/roll { Roll }
import ./views/tools { Legend, Tools }

with Speaker = BrowserSpeaker {}

task follow_link { links.open_linked_song() }

view Page() {
  <main class="page dark tint-{studio.style.name}" on.keydown={commands.press(event)}>
    <Masthead/>
    <div class="workspace"><Score/><Inspector/></div>
    <toasts.ToastList/>
    <tooltips.Tooltips/>
  </main>
}

view Score() {
  <section class="panel" aria-label="Melody and chords">
    <Tools/>
    <div class="score">
      <div class="sheet" style.--steps={studio.song.steps()}>
        <Roll/>
        <Lanes/>
      </div>
    </div>
    <Legend/>
  </section>
}
