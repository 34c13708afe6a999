// The dialog that states each version's preferences, and lists the keys.
import fields
import icons
import extra/data_table
import widgets/dialog
import widgets/shortcuts
import ../commands
import ../harmony/preferences { Charge, Style, Topic }
import ../music/chord { chord_count }
import ./parts { IconButton }

pub view Help(on.close) {
  <dialog.Dialog class="help" aria-label="How the chords are chosen" on.close={on.close()}>
    <div class="top">
      <h2 tabindex="-1" autofocus>"How the chords are chosen"</h2>
      <IconButton label="Close" icon={icons.x} on.click={on.close()}/>
    </div>
    <p>
      "Each bar gets two of {chord_count} chords. A chord costs points for how it holds the melody, "
      "for what it is, and for how it follows the one before. The first chord follows the last, "
      "since the tune loops."
    </p>
    <p>
      "Each version has its own prices, and shows the loop with the lowest total that keeps your "
      "pins. A pin holds in all three."
    </p>
    <Prices topic={:melody}/>
    <p class="muted">
      "Those are for each eighth note that sounds. In 4/4, each chord's eighths count 4, 1, 2 and 1 "
      "times. In 3/4, the first chord's count 4, 1, 2 and 1, and the second's 2 and 1. In 6/8, each "
      "chord's count 4, 1 and 2."
    </p>
    <p class="muted">
      "A pickup completes the last bar, so it sounds under that bar's chords, and counts by its "
      "place there. A chord that spans the loop's end shows at both ends, and pays once."
    </p>
    <p class="muted">
      "A note outside the chord pays just one of the last three. It rubs if it's a semitone from a "
      "note of the chord, and clashes instead if either of the two is outside the key. A minor "
      "key's notes are those of the natural minor."
    </p>
    <Prices topic={:chord}/>
    <p class="muted">
      "A chord pays for one place in the key, the first that fits: in the key, the dominant of "
      "another chord, borrowed, or far. A minor key counts a major V as its own, and borrows only "
      "on its own roots."
    </p>
    <p class="muted">
      "I, IV and V are any chords in the key on those roots, and a major V may be V7. The dominant "
      "of another chord is a major triad or a dominant seventh on one of the key's notes, a fifth "
      "above another."
    </p>
    <p class="muted">
      "Home is the key's own triad on the tonic, alone or with a seventh from the key. It's "
      "expected at bar 1's first chord. If the tune's last note is the tonic, it's also expected "
      "where that note starts, and at the first chord of each bar that it's held into."
    </p>
    <Prices topic={:motion}/>
    <p class="muted">
      "Of those, a held chord pays only for being held. In 3/4, the same chord within the bar is "
      "free in every version."
    </p>
    <p class="muted">
      "A dominant seventh, or the dominant of another chord, resolves by falling a fifth, or by "
      "stepping up into the key from its major third to its fourth, its fifth to its sixth, or its "
      "minor seventh to its tonic. A dominant seventh may also fall a semitone. A suspension "
      "resolves on its own root. A diminished fifth rises a semitone, and m7♭5 may also fall a "
      "fifth."
    </p>
    <h3>"Keys"</h3>
    <shortcuts.Sheet commands={commands.commands}/>
    <p>
      "In the piano roll, the arrows move a cursor, and Enter adds or removes a note. With Shift, "
      "they raise, lower, stretch or shrink the note under it."
    </p>
  </dialog.Dialog>
}

pub data PriceRow { label: Text, plain: Int, wistful: Int, adventurous: Int }
pub PriceRow is fields.Fields

fn price_row(charge: Charge) -> PriceRow {
  PriceRow {
    label: charge.label,
    plain: charge.price(:plain),
    wistful: charge.price(:wistful),
    adventurous: charge.price(:adventurous),
  }
}

view Prices(topic: Topic) {
  live rows = Charge.all.filter(charge => charge.topic == topic).map(price_row)
  live columns = [data_table.column("label", topic.title, sortable: false, cell_class: "wrap")]
    + Style.all.map(style => data_table.column(style.name, style.title, sortable: false))
  live table = data_table.table(@rows, row => row.label, @columns)

  <data_table.Table table={@table} label={topic.title} class="prices" cards={false}/>
}
