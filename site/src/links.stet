// Sharing a song by its address.
import browser
import router
import widgets/toasts
import ./song_code
import ./studio

// The song is then taken out of the address, so that a reload doesn't undo later changes to it.
pub fn open_linked_song() {
  code = router.query("tune") else return
  match song_code.decode(code) {
    some(song) => studio.begin(song)
    none => toasts.show("That link is damaged, so its tune couldn't be opened.", kind: :error)
  }

  router.replace("/")
}

pub action copy_link() {
  skip if running

  if await Clipboard.write("{window.location.origin}/?tune={song_code.encode(studio.song)}") {
    toasts.show("Copied a link to this tune and its pins.", kind: :success)
  } else {
    toasts.show("This browser wouldn't copy the link.", kind: :error)
  }
}
