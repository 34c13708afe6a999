// The open tune's name above the roll, and the dialog that changes it.
import icons
import unicode
import widgets/dialog
import ../shelf { Name, longest_name }
import ../studio
import ./parts { IconButton }

pub view TuneName() {
  var is_naming = false

  <div class="heading">
    <h2 dir="auto">
      if studio.name.is_empty() { {studio.song.title()} } else { {studio.name} }
    </h2>
    <IconButton label="Name this tune" icon={icons.text_cursor_input} on.click={@is_naming = true}/>
  </div>
  if @is_naming { <NameDialog on.close={@is_naming = false}/> }
}

// A key never leaves a dialog, so no shortcut fires while a name is typed.
view NameDialog(on.close) {
  var typed: Text = studio.name
  live name = Name.of(unicode.trim(@typed))

  fn save() {
    studio.rename(@name else return)
    on.close()
  }

  <dialog.Dialog aria-labelledby="name-title" on.close={on.close()}>
    <h3 id="name-title">"Name this tune"</h3>
    <form on.submit={save()}>
      <label>
        "Name"
        <input autofocus autocomplete="off" aria-invalid={@name is none} value={edit @typed}/>
      </label>
      <small role="status" class={if @name is none { "danger" } else { "muted" }}>
        if @name is none {
          "That's too long. A name has up to {longest_name} characters."
        } else {
          "It stays in this browser. Leave it empty for no name."
        }
      </small>
      <footer>
        <button type="button" on.click={on.close()}>"Cancel"</button>
        <button class="tinted" disabled={@name is none}>"Save"</button>
      </footer>
    </form>
  </dialog.Dialog>
}
