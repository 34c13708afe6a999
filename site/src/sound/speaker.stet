// Sound goes through a port, so that tests can hear what's played.
import browser
import ./arrangement { Voice }
import ./synth

// Times are in seconds, on the speaker's own clock.
pub data Tone { voice: Voice, pitch: Int, start: F64, seconds: F64 }

pub port Speaker {
  // Gets ready to play, and returns false if this browser can't.
  wake() -> Bool
  now() -> F64
  play(tone: Tone)

  // Ends the lead's latest tone by this time.
  end_lead(time: F64)

  // Ends every tone that it has been given by this time.
  end_all(time: F64)

  // Silences what's sounding, and what's due to.
  hush()
}

// A browser allows sound only after a click or a key press, so this is made for the first note.
// Notes go into `group` and on into `channel`. Either can be cut off and replaced, and cutting the
// channel also silences groups that are yet to end. `lead` is the lead's latest note.
data Rig {
  context: AudioContext,
  room: AudioNode,
  channel: GainNode,
  group: GainNode,
  lead: GainNode? = none,
}

var rig: Rig? = none

pub data BrowserSpeaker {}

pub BrowserSpeaker is Speaker {
  fn wake(self) -> Bool { wake_rig() }
  fn now(self) -> F64 { rig_time() }
  fn play(self, tone: Tone) { play_tone(tone) }
  fn end_lead(self, time: F64) { let_lead_go(time) }
  fn end_all(self, time: F64) { replace_group(time) }
  fn hush(self) { replace_channel() }
}

fn wake_rig() -> Bool {
  if @rig is some(rig) {
    if rig.context.state != :running { resume(rig.context) }
  } else if window.supports("AudioContext") {
    context = AudioContext()
    room = synth.build_room(context)
    channel = gain_into(room)
    @rig = Rig { context, room, channel, group: gain_into(channel) }
  }

  @rig is not none
}

fn rig_time() -> F64 {
  if @rig is some(rig) { rig.context.current_time } else { 0.0 }
}

fn play_tone(tone: Tone) {
  if @rig is some(rig) {
    note = synth.play_note(rig.group, tone.voice, tone.pitch, tone.start, tone.seconds)
    if tone.voice is :lead { @rig = Rig { ..rig, lead: note } }
  }
}

fn let_lead_go(time: F64) {
  if @rig?.lead is some(note) { synth.let_go(note, time) }
}

fn replace_group(time: F64) {
  if @rig is some(rig) {
    synth.let_go(rig.group, time)
    @rig = Rig { ..rig, group: gain_into(rig.channel) }
  }
}

// A sudden cut would click, so the old channel fades.
fn replace_channel() {
  if @rig is some(rig) {
    rig.channel.gain.set_target_at_time(0.0, rig.context.current_time, 0.02)
    channel = gain_into(rig.room)
    @rig = Rig { ..rig, channel, group: gain_into(channel) }
  }
}

fn gain_into(output: AudioNode) -> GainNode {
  gain = GainNode(output.context)
  gain.connect(output)
  gain
}

// A request that the browser isn't ready to grant goes on waiting, so a later one has to be let by.
action resume(context: AudioContext) {
  restart if running

  await context.resume()
}
