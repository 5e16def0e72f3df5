// Glugs and chimes. Every pour sounds alike until it ends, so the ear learns no more than the eye.
import browser
import icons { Icon }
import storage
import ./message { News }

// A note slides from `pitch` to `pitch * bend` hertz. Its times are in seconds.
data Note { start: F64, pitch: F64, bend: F64 = 1.0, length: F64 = 0.5 }

live is_on = storage.slot("sound", true)

// A browser allows sound only after a click or a key press, so this is made for the first note.
var audio: AudioContext? = none

pub view SoundSwitch() {
  <button
    class="ghost icon small"
    aria-label={if @is_on.value { "Mute" } else { "Unmute" }}
    on.click={@is_on.set(not @is_on.value)}
  >
    <Icon name={if @is_on.value { icons.volume_2 } else { icons.volume_x }}/>
  </button>
}

pub fn announce(news: News) {
  if not @is_on.value { return }
  if @audio is none and window.supports("AudioContext") { @audio = AudioContext() }
  context = @audio else return
  for note in notes_for(news) { sound_note(context, note) }
}

fn notes_for(news: News) -> List<Note> {
  notes: List<Note> = match news.report {
    :moved(:poured(_, _, :ran_dry)) => glugs() + [Note { start: 0.9, pitch: 196.0, length: 0.25 }]
    :moved(:poured(_, _, :brimmed)) => glugs() + chime(0.9, [880.0])
    :moved(:poured(_, _, :both)) => glugs() + chime(0.9, [196.0, 880.0])
    :moved(_) => glugs()
    :drank(_, _) => glugs() + chime(1.0, [294.0, 370.0, 440.0, 587.0])
    :spat(_, _) | :contradicted(_) | :unproven(_) => [Note { start: 0.3, pitch: 240.0, bend: 0.5 }]
    else => []
  }

  if news.proved.is_empty() { notes } else { notes + chime(0.6, [587.0, 740.0, 1175.0]) }
}

fn glugs() -> List<Note> {
  List.filled_by(6, n => Note {
    start: 0.32 + F64(n) * 0.09,
    pitch: 260.0 + F64(n * 25 + n % 2 * 60),
    bend: 1.9,
    length: 0.11,
  })
}

fn chime(start: F64, pitches: [F64]) -> List<Note> {
  List.filled_by(pitches.size, n => Note { start: start + F64(n) * 0.1, pitch: pitches[n] })
}

fn sound_note(context: AudioContext, note: Note) {
  start = context.current_time + note.start
  end = start + note.length
  (tone, volume) = (OscillatorNode(context), GainNode(context))
  tone.frequency.set_value_at_time(note.pitch, start)
  tone.frequency.exponential_ramp_to_value_at_time(note.pitch * note.bend, end)
  volume.gain.set_value_at_time(0.12, start)
  volume.gain.exponential_ramp_to_value_at_time(0.001, end)
  tone.connect(volume)
  volume.connect(context.destination)
  tone.start(start)
  tone.stop(end)
}
