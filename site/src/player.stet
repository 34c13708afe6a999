// Loops the chosen version, and plays single notes and chords as they're tried.
import widgets/toasts
import ./harmony/preferences { Style }
import ./music/chord { Chord }
import ./music/melody { Note, Pitch }
import ./sound/arrangement { Sound, arrange, audition }
import ./sound/speaker { Speaker, Tone }
import ./studio

// Notes are handed to the speaker this many seconds early, so that a busy page doesn't stutter.
const look_ahead = 0.25

// A note that's due at once would lose its beginning.
const lead_in = 0.03

pub var is_playing = false
pub var takes_turns = false

// The step that's sounding.
pub var playhead: Int? = none

// The loop may have been shortened to end before the playhead.
pub live sounding_half_bar: Int? = if @playhead is some(step) and step < studio.steps {
  studio.grid.half_bar_at(step)
} else {
  none
}

// A step is half a quarter note, in any meter.
pub live step_seconds = 30.0 / F64(studio.song.tempo)
pub live sounds = arrange(studio.melody, studio.chords, studio.grid, studio.song.pattern)

pub fn toggle() {
  if not Speaker.wake() {
    return toasts.show("This browser can't make sound.", kind: :error)
  }

  if @is_playing { Speaker.hush() }
  @is_playing = not @is_playing
  @playhead = none
}

pub fn set_takes_turns(is_on: Bool) { @takes_turns = is_on }

data Cue { step: Int, time: F64 }

// How the song stood when the last step was handed to the speaker. `note` is the melody's there.
data Handed { note: Note? = none, times_transposed: Int }

// Each step is looked up just before it's due, so edits are heard without the loop starting over.
task play_loop {
  run while @is_playing
  restart on studio.songs_opened

  Speaker.hush()
  var next = Cue { step: 0, time: 0.0 }, waiting = List<Cue>()
  var handed = Handed { times_transposed: studio.times_transposed }
  loop {
    now = Speaker.now()

    // After a stall the tune goes on from where it was, and doesn't rush to catch up.
    next.time = max(next.time, now + lead_in)
    while next.time < now + look_ahead {
      if next.step >= studio.steps {
        next.step = 0
        if @takes_turns { choose_next_version() }
      }

      end_outdated_note(edit handed, next)
      strike_again_if_transposed(edit handed, next)
      play(@sounds.filter(sound => sound.start == next.step), next)
      waiting.push(next)
      next = Cue { step: next.step + 1, time: next.time + @step_seconds }
    }

    if waiting.last_where(cue => cue.time <= now) is some(cue) { @playhead = cue.step }
    waiting.retain(cue => cue.time > now)
    await sleep(25ms)
  }
}

fn choose_next_version() {
  studio.choose_style(Style.all[(Int(studio.style) + 1) % Style.all.size])
}

// The speaker was given the whole of a note, which an edit or a new tempo may have outdated.
fn end_outdated_note(edit handed: Handed, cue: Cue) {
  note = studio.melody.note_at(cue.step)
  if handed.note is some(last) and not carries_on(last, note, cue.step) {
    Speaker.end_lead(cue.time)
  }

  handed.note = note
}

// Whether the note on this step is still the last step's, though its length may have changed.
fn carries_on(last: Note, note: Note?, step: Int) -> Bool {
  note?.start == last.start and note?.pitch == last.pitch and step > last.start
}

// What's still ringing in the old key would clash, so it's struck again in the new one.
fn strike_again_if_transposed(edit handed: Handed, cue: Cue) {
  if handed.times_transposed == studio.times_transposed { return }
  handed.times_transposed = studio.times_transposed
  Speaker.end_all(cue.time)
  play(held_into(@sounds, cue.step), cue)
}

// What's left of the sounds that began before this step.
fn held_into(sounds: [Sound], step: Int) -> List<Sound> {
  sounds
    .filter(sound => sound.start < step < sound.start + sound.length)
    .map(sound => Sound { ..sound, start: step, length: sound.start + sound.length - step })
}

fn play(sounds: [Sound], cue: Cue) {
  for sound in sounds {
    Speaker.play(Tone {
      voice: sound.voice,
      pitch: sound.pitch,
      start: cue.time + F64(sound.start - cue.step) * @step_seconds,
      seconds: F64(sound.length) * @step_seconds,
    })
  }
}

// A note or a chord that's being tried would clash with the loop.
fn play_if_stopped(sounds: [Sound]) {
  if @is_playing or not Speaker.wake() { return }
  Speaker.hush()
  play(sounds, Cue { step: 0, time: Speaker.now() + lead_in })
}

pub fn try_pitch(pitch: Pitch) {
  play_if_stopped([Sound { voice: :lead, pitch, start: 0, length: 1 }])
}

// Plays the selected half bar's melody over this chord.
pub fn try_chord(chord: Chord) {
  play_if_stopped(audition(studio.melody, chord, studio.grid, studio.selected))
}

// The same, but it stops the loop in order to be heard.
pub fn stop_and_try_chord(chord: Chord) {
  if @is_playing { toggle() }
  try_chord(chord)
}
