// The sounds of a pour. Each bowl has a note of its own, so a perfect supper plays a rising scale.
import browser
import icons { Icon }
import storage
import ../rules/cues { Cue }
import ../state/playback

const scale = [261.6, 293.7, 329.6, 392.0, 440.0, 523.3, 587.3, 659.3, 784.0]

live is_on = storage.slot("sound", true)

// A browser allows sound only after a click or a key press, so this is made when a pour starts.
var audio: AudioContext? = none

// Ticks that are skipped or wound past make no sound.
task listen {
  run while playback.phase == :pouring and @is_on.value

  if @audio is none and window.supports("AudioContext") { @audio = AudioContext() }
  var heard = playback.tick
  loop {
    _ = await Window.next_frame()
    for tick in heard + 1..=playback.tick { play_tick(tick) }
    heard = playback.tick
  }
}

fn play_tick(tick: Int) {
  last_pour = playback.last_pour else return
  for cue in cues.at(last_pour.replay, tick) {
    match cue {
      :siphon_starts => ring(140, 420, 0.16, 0.12)
      :ladle_tips => ring(1500, 1400, 0.05, 0.025)
      :soup_arrives(guest) => ring(scale[guest], scale[guest], 1.1, 0.16)
      :slippers_flood => ring(330, 90, 0.45, 0.14)
      :lid_goes_on => ring(131, 130, 2.2, 0.18)
    }
  }
}

// One note that glides between two pitches as it fades.
fn ring(first_pitch: F64, last_pitch: F64, seconds: F64, loudness: F64) {
  context = @audio else return
  (start, end) = (context.current_time, context.current_time + seconds)
  tone = OscillatorNode(context, type: :triangle)
  tone.frequency.set_value_at_time(first_pitch, start)
  tone.frequency.exponential_ramp_to_value_at_time(last_pitch, end)
  volume = GainNode(context)
  volume.gain.set_value_at_time(loudness, start)
  volume.gain.exponential_ramp_to_value_at_time(0.001, end)
  tone.connect(volume)
  volume.connect(context.destination)
  tone.start(start)
  tone.stop(end)
}

pub view SoundSwitch() {
  <button
    class="ghost icon"
    aria-label="Sound"
    data-tip="Sound"
    aria-pressed={@is_on.value}
    on.click={@is_on.set(not @is_on.value)}
  >
    <Icon name={if @is_on.value { icons.volume_2 } else { icons.volume_x }}/>
  </button>
}
