// The title, and the buttons that act on the whole song.
import browser
import icons { Icon }
import ../links
import ../player
import ../song { Song }
import ../sound/midi
import ../studio
import ./help { Help }
import ./parts { IconButton }
import ./transport { Transport }
import ./tune_menu { TuneMenu }

pub view Masthead() {
  var shows_help = false

  <header class="masthead">
    <h1>"Chords for " <em>"Your"</em> " Melody"</h1>
    <Transport/>
    <div class="row">
      <button on.click={studio.begin(Song {})}><Icon name={icons.pencil}/>"Write your own"</button>
      <TuneMenu/>
      <IconButton label="Copy a link" icon={icons.link} on.click={links.copy_link()}/>
      <IconButton label="Download as MIDI" icon={icons.download} on.click={download_midi()}/>
      <IconButton
        label="How the chords are chosen"
        icon={icons.circle_help}
        on.click={@shows_help = true}
      />
    </div>
  </header>
  if @shows_help { <Help on.close={@shows_help = false}/> }
}

fn download_midi() {
  bytes = midi.write(player.sounds, studio.grid, studio.song.tempo)
  Files.download(File([bytes], "melody-{studio.style.name}.mid", type: "audio/midi"))
}
