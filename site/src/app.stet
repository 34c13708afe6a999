import widgets/dialog
import widgets/toasts
import widgets/tooltips
import ./commands
import ./editor
import ./links
import ./player
import ./scrolling
import ./sound/speaker { BrowserSpeaker, Speaker }
import ./strays/closing_clicks { drop_the_rest_of_a_closing_click }
import ./strays/scrolls { drop_presses_that_stop_a_scroll }
import ./studio
import ./views/inspector { Inspector }
import ./views/lanes { Lanes }
import ./views/masthead { Masthead }
import ./views/roll { Roll }
import ./views/tools { Legend, Tools }

with Speaker = BrowserSpeaker {}

// No tune is deleted unless the person has said yes.
claim before studio.delete(_) { dialog.confirm returned true }

// The link comes second, since a repair may clear Undo, and opening a link is a step to undo.
task start {
  studio.repair_shelf()
  links.open_linked_song()
}

// A press that wasn't meant for what it lands on mustn't edit the tune. No listener can tell a
// third kind from any other press, so strays/field_lists.css takes that one.
task drop_stray_presses {
  drop_presses_that_stop_a_scroll()
  drop_the_rest_of_a_closing_click()
}

view Page() {
  <main class="page dark tint-{studio.style.name}" on.keydown={commands.press(event)}>
    <Masthead/>
    <div class="workspace"><Score/><Inspector/></div>
    <dialog.ConfirmDialog/>
    <toasts.ToastList/>
    <tooltips.Tooltips/>
  </main>
}

view Score() {
  var last_step: Int? = none

  // The score holds still under someone who's editing it.
  task follow_playhead {
    restart on player.playhead

    if player.playhead is some(step) and not editor.is_in_use {
      scrolling.follow_playhead(@last_step, step)
    }

    @last_step = player.playhead
  }

  <section class="panel" aria-label="Melody and chords">
    <Tools/>
    <div id="score" class="score">
      <div class="sheet" style.--bars={studio.song.bars} style.--steps={studio.steps}>
        <Roll/>
        <Lanes/>
      </div>
    </div>
    <Legend/>
  </section>
}
