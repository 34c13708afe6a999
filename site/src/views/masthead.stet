// The title, and the buttons that act on the whole song.
import icons { Icon }
import widgets/menus
import ../music/samples { Sample }
import ../song { Song }
import ../studio
import ./parts { IconButton }
import ./transport { Transport }

pub view Masthead() {
  <header class="masthead">
    <h1>"Chords for " <em>"Your"</em> " Melody"</h1>
    <Transport/>
    <div class="row">
      <button on.click={studio.open(Song {})}><Icon name={icons.pencil}/>"Write your own"</button>
      <TuneMenu/>
      <IconButton
        label="Undo"
        icon={icons.undo_2}
        disabled={not studio.can_undo}
        on.click={studio.undo_change()}
      />
      <IconButton
        label="Redo"
        icon={icons.redo_2}
        disabled={not studio.can_redo}
        on.click={studio.redo_change()}
      />
    </div>
  </header>
}

view TuneMenu() {
  <menus.Menu class="ghost">
    view label() { <Icon name={icons.list_music}/> "Tunes" }
    for sample in Sample.all {
      <menus.MenuItem on.click={studio.open(Song.of_sample(sample))}>{sample.title}</menus.MenuItem>
    }
  </menus.Menu>
}
