// Every chord that could take the selected one's place, cheapest first.
import fields
import icons { Icon }
import extra/data_table
import ../music/chord { Chord, ChordId, all_chords }
import ../music/spelling { chord_name }
import ../player
import ../studio
import ./parts { ChordSymbol, IconButton, MelodyChips }

// `typed_name` lets a search for "Bb" find B♭.
pub data Candidate { id: ChordId, name: Text, typed_name: Text, cost: Int }
pub Candidate is fields.Fields

pub view Alternatives() {
  live candidates = all_chords.map(chord => {
    name = chord_name(studio.key, chord)
    typed_name = name.replace("♭", "b").replace("♯", "#")
    Candidate { id: chord.id(), name, typed_name, cost: studio.setting.bill(chord).total() }
  })

  live columns = [
    data_table.column("name", "Chord", width: 86, also_shows: ["typed_name"]),
    data_table.column("melody", "Melody", width: 94, has_data: false),
    data_table.column("cost", "Cost", width: 54, searchable: false),
    data_table.actions_column("Pin in its place", width: 48),
  ]
  live table =
    data_table.table(@candidates, row => row.name, @columns, default_sort: "cost", is_paged: false)

  <div class="search">
    <h3>"Try another"</h3>
    <data_table.Search table={@table} label="Find a chord"/>
  </div>
  <data_table.Table table={@table} label="Other chords" class="alternatives" cards={false}>
    view cell(row, field) {
      chord = Chord.from_id(row.id)
      match field {
        "name" => <button
          class="plain hear"
          aria-label="Hear {row.name}"
          on.click={player.stop_and_try_chord(chord)}
        >
          <Icon name={icons.volume_2}/><ChordSymbol chord={chord}/>
        </button>
        "melody" => <MelodyChips notes={studio.setting.half_bar.notes} chord={chord}/>
        "cost" => "{row.cost}"
        else => <IconButton
          label="Pin {row.name}"
          icon={icons.pin}
          aria-pressed={studio.song.pins[studio.selected] == chord}
          on.click={studio.toggle_pin(chord)}
        />
      }
    }
  </data_table.Table>
}
