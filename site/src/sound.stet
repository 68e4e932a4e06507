// The shop's noises, which are all made of short tones.
import browser
import storage
import ./rules/ladder { top_speed }
import ./rules/shift { Happening }

// Stet's notice of a failed save would cover the buttons, so the welcome tells.
live muted = storage.slot("muted", false, shows_notice: false)
pub live is_muted = @muted.value
pub live is_unsaved = @muted.has_failed

var audio: AudioContext? = none

// A tone slides between two pitches as it fades. Pitches are in hertz, and times in seconds.
data Tone { from: F64, to: F64, length: F64, delay: F64 = 0.0, volume: F64 = 0.15 }

fn bell(pitch: F64, delay: F64) -> Tone {
  Tone { from: pitch, to: pitch, length: 0.6, delay, volume: 0.08 }
}

fn tones_for(happening: Happening) -> List<Tone> {
  match happening {
    :kicked => [Tone { from: 150.0, to: 70.0, length: 0.1 }]
    :bumped(speed) => [
      Tone { from: 240.0, to: 50.0, length: 0.3, volume: 0.02 + 0.4 * F64(speed) / F64(top_speed) },
    ]
    :grabbed(_) => [Tone { from: 420.0, to: 840.0, length: 0.12 }]
    :missed => [Tone { from: 260.0, to: 200.0, length: 0.1 }]
    :dropped(_) => [
      Tone { from: 900.0, to: 300.0, length: 0.45 },
      Tone { from: 120.0, to: 50.0, length: 0.2, delay: 0.45 },
    ]
    :sold(_) => [bell(1568.0, 0.0), bell(2093.0, 0.09)]
    :reshelved(_) => [Tone { from: 300.0, to: 600.0, length: 0.3 }]
    :arrived(newcomer) if newcomer.is_party() => [
      bell(523.0, 0.0), bell(659.0, 0.1), bell(784.0, 0.2), bell(1047.0, 0.3),
    ]
    :arrived(_) => [bell(784.0, 0.0), bell(659.0, 0.16)]
    :walked_out(_) => [Tone { from: 220.0, to: 140.0, length: 0.6 }]
  }
}

// A whole pile is handed over at once, and a tone for each of its boxes would add up to a blast.
fn tones_for_tick(happenings: [Happening]) -> List<Tone> {
  var tones = List<Tone>()
  for tone in happenings.flat_map(tones_for) {
    if not tones.has(tone) { tones.push(tone) }
  }

  tones
}

pub fn toggle() {
  @muted.set(not @is_muted)
  wake()
}

pub fn announce(happenings: [Happening]) { play(tones_for_tick(happenings)) }

pub fn ring_closing_bell() {
  play([bell(659.0, 0.0), bell(523.0, 0.3), bell(587.0, 0.6), bell(392.0, 0.9)])
}

// A browser allows sound only after a click or a key press, so call this from the handler of one.
pub fn wake() {
  if @is_muted { return }
  if @audio is none and window.supports("AudioContext") { @audio = AudioContext() }
}

fn play(tones: [Tone]) {
  if @is_muted { return }
  context = @audio else return
  for tone in tones {
    start = context.current_time + tone.delay
    end = start + tone.length
    wave = OscillatorNode(context, type: :triangle)
    wave.frequency.set_value_at_time(tone.from, start)
    wave.frequency.exponential_ramp_to_value_at_time(tone.to, end)
    loudness = GainNode(context)
    loudness.gain.set_value_at_time(tone.volume, start)
    loudness.gain.exponential_ramp_to_value_at_time(0.001, end)
    wave.connect(loudness)
    loudness.connect(context.destination)
    wave.start(start)
    wave.stop(end)
  }
}
