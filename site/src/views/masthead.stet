// The title, and the buttons that act on the whole song.
import browser
import icons { Icon }
import widgets/menus
import ../links
import ../music/samples { Sample }
import ../player
import ../shelf
import ../song { Song }
import ../sound/midi
import ../studio
import ./help { Help }
import ./parts { IconButton }
import ./transport { Transport }

pub view Masthead() {
  var shows_help = false

  <header class="masthead">
    <h1>"Chords for " <em>"Your"</em> " Melody"</h1>
    <Transport/>
    <div class="row">
      <button on.click={studio.begin(Song {})}><Icon name={icons.pencil}/>"Write your own"</button>
      <TuneMenu/>
      <IconButton label="Copy a link" icon={icons.link} on.click={links.copy_link()}/>
      <IconButton label="Download as MIDI" icon={icons.download} on.click={download_midi()}/>
      <IconButton
        label="How the chords are chosen"
        icon={icons.circle_help}
        on.click={@shows_help = true}
      />
    </div>
  </header>
  if @shows_help { <Help on.close={@shows_help = false}/> }
}

fn download_midi() {
  bytes = midi.write(player.sounds, studio.song.steps(), studio.song.tempo)
  Files.download(File([bytes], "melody-{studio.style.name}.mid", type: "audio/midi"))
}

view TuneMenu() {
  live lines = studio.shelf.lines()

  <menus.Menu class="ghost">
    view label() { <Icon name={icons.list_music}/> "Tunes" }
    for sample in Sample.all {
      <menus.MenuItem on.click={studio.begin(Song.of_sample(sample))}>
        {sample.title}
      </menus.MenuItem>
    }
    if not @lines.is_empty() { <p class="menu-heading">"Your tunes"</p> }
    for tune in @lines key tune.id {
      song = tune.song() else continue
      <menus.MenuItem on.click={studio.open(tune.id, song)}>
        {if tune.name.is_empty() { shelf.describe(song) } else { tune.name }}
      </menus.MenuItem>
    }
  </menus.Menu>
}
