// The horn, the wheels and the voices, which follow the game and never affect it.
import browser
import storage
import ./game
import ./rules/reply { Mood, mood_of }

live muted = storage.slot("muted", false, shows_notice: false)
pub live is_muted = @muted.value

pub fn toggle() { @muted.set(not @is_muted) }

// Every note reaches the speakers through this. A browser allows sound only after a click or a key
// press, so it's made in a handler.
var output: GainNode? = none

pub fn wake() {
  if @output is not none or not window.supports("AudioContext") { return }
  context = AudioContext()
  volume = GainNode(context)
  volume.connect(context.destination)
  @output = volume
}

// The switch also silences the notes that have already begun.
task follow_the_switch {
  restart on @is_muted

  if @output is some(output) {
    output.gain.value = if @is_muted { 0.0 } else { 1.0 }
  }
}

live is_passing = game.phase == :passing
live words_begun = game.run?.begun().size else 0
live is_crying = game.run?.cry() is not none
live has_passed = game.run?.has_passed() else false

task horn_and_wheels {
  run while @is_passing

  for pitch in [311.0, 392.0] { play(:sawtooth, pitch, 0.7, 0.035) }
  await sleep(700ms)
  loop {
    for delay in [0.0, 0.13] { play(:triangle, 85, 0.08, 0.16, delay: delay, bend: 0.6) }
    await sleep(Duration.from_ms(70_000 / game.day.conditions.pace.speed))
  }
}

// Each word is a blip for every three letters or so, at a pitch of its own.
task voice {
  run while @is_passing and @words_begun > 0
  restart on @words_begun

  word = game.run?.words.get(@words_begun - 1) else return
  loudness = if @has_passed { 0.04 } else { 0.14 }
  for syllable in 0..word.size.ceil_div(3) {
    pitch = 210.0 + 14.0 * F64(word[syllable * 3] % 8)
    play(:triangle, pitch, 0.14, loudness, delay: 0.14 * F64(syllable), bend: 1.15)
  }
}

task vendor {
  run while @is_crying

  play(:sawtooth, 330, 0.25, 0.06, bend: 1.3)
  play(:sawtooth, 440, 0.7, 0.06, delay: 0.22, bend: 0.65)
}

table tune(mood: Mood) -> List<F64> {
  :smitten          => [523.0, 659.0, 784.0, 1047.0]
  :pleased or :calm => [523.0, 784.0]
  :puzzled          => [440.0, 415.0, 587.0]
  :startled         => [880.0, 932.0]
  :cross            => [233.0, 220.0, 175.0]
}

task parting {
  run while @has_passed

  for at, pitch in tune(mood_of(game.reading)) {
    play(:sine, pitch, 0.5, 0.12, delay: 0.14 * F64(at))
  }
}

// Times are in seconds, and the pitch slides by the factor `bend`.
fn play(
  wave: OscillatorType,
  pitch: F64,
  length: F64,
  loudness: F64,
  delay: F64 = 0.0,
  bend: F64 = 1.0,
) {
  speakers = @output else return
  if @is_muted or not Window.is_visible() { return }
  context = speakers.context
  start = context.current_time + delay
  tone = OscillatorNode(context, frequency: pitch, type: wave)
  tone.frequency.set_value_at_time(pitch, start)
  tone.frequency.exponential_ramp_to_value_at_time(pitch * bend, start + length)
  volume = GainNode(context)
  volume.gain.set_value_at_time(0.0, start)
  volume.gain.linear_ramp_to_value_at_time(loudness, start + 0.015)
  volume.gain.exponential_ramp_to_value_at_time(0.002, start + length)
  tone.connect(volume)
  volume.connect(speakers)
  tone.start(start)
  tone.stop(start + length)
}
