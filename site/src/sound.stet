// Plays the tunes, once the player has turned them on.
import browser
import storage
import ./art/tunes { Cue, Note, notes_of }

live switch = storage.slot("body-meets-engine.sound", false)

pub live is_on = @switch.value

// A browser allows sound only after a click or a key press, so this is made for the first note.
var audio: AudioContext? = none

pub fn toggle() {
  @switch.set(not @is_on)
  play(:travel)
}

pub fn play(cue: Cue) {
  if not @is_on { return }
  if @audio is none and window.supports("AudioContext") { @audio = AudioContext() }
  context = @audio else return
  for note in notes_of(cue) { schedule(context, note) }
}

fn schedule(context: AudioContext, note: Note) {
  start = context.current_time + note.at / 1000.0
  end = start + note.length / 1000.0
  tone = OscillatorNode(
    context,
    frequency: note.pitch,
    type: if note.is_harsh { :sawtooth } else { :triangle },
  )
  volume = GainNode(context)
  volume.gain.set_value_at_time(if note.is_harsh { 0.06 } else { 0.16 }, start)
  volume.gain.exponential_ramp_to_value_at_time(0.001, end)
  tone.connect(volume)
  volume.connect(context.destination)
  tone.start(start)
  tone.stop(end)
}
