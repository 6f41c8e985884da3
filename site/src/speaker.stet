// Plays notes through the browser's Web Audio.
import browser
import random
import ./voices { Note }

pub port Speaker {
  // A browser allows sound only after a click or a key press, so call this from one.
  switch_on()

  // A number for this unbroken stretch of sound, or none while there's no sound.
  stretch() -> Int?

  // A note is dropped if the sound is stopped, and cut off for good if the sound stops.
  play(note: Note)
}

data Output { context: AudioContext, mixer: AudioNode, noise: AudioBuffer, stops: Int = 0 }

var output: Output? = none

pub data WebAudio {}

pub WebAudio is Speaker {
  fn switch_on(self) {
    open_output()
    wake_output()
  }

  fn stretch(self) -> Int? { running_output()?.stops }

  fn play(self, note: Note) { sound(note) }
}

fn running_output() -> Output? {
  open = try @output
  if open.context.state is :running { open } else { none }
}

fn open_output() {
  if @output is not none or not window.supports("AudioContext") { return }
  context = AudioContext() catch _ {
    Log.line("The browser wouldn't open its sound.")
    return
  }

  @output = Output { context, mixer: new_mixer(context), noise: white_noise(context) }
}

// The compressor keeps five drums at once from clipping.
fn new_mixer(context: AudioContext) -> AudioNode {
  mixer = context.create_dynamics_compressor()
  mixer.connect(context.destination)
  mixer
}

// The sound's clock stops with it, so the notes that were under way would go on when it came back.
// They're left behind with the old mixer.
fn drop_notes() {
  if edit @output is some(stopped) {
    stopped.mixer.disconnect()
    stopped.mixer = new_mixer(stopped.context)
    stopped.stops += 1
  }
}

task drop_stopped_notes {
  run while @output is not none

  context = @output?.context else return
  loop {
    _ = await context.next_statechange()
    if context.state is not :running { drop_notes() }
  }
}

// A browser that keeps the page for Back or Forward stops its sound with no change of state.
task drop_notes_on_leaving {
  loop {
    await Window.wait_for(["pagehide"])
    drop_notes()
  }
}

// A phone suspends the page's sound during a call, and may not bring it back by itself.
action wake_output() {
  restart if running

  context = @output?.context else return
  if context.state is :running { return }
  _ = await context.resume() catch _ { Log.line("The browser wouldn't resume the sound.") }
}

fn white_noise(context: AudioContext) -> AudioBuffer {
  var generator = random.new(60)
  samples = List.filled_by(48000, _ => F32(generator.float() * 2.0 - 1.0))
  buffer = context.create_buffer(1, samples.size, context.sample_rate)
  buffer.copy_to_channel(Float32Array(samples), 0)
  buffer
}

fn sound(note: Note) {
  Output { context, mixer, noise, .. } = running_output() else return
  start = context.current_time + note.delay
  end = start + note.attack + note.decay
  muffler = BiquadFilterNode(context, type: :lowpass, frequency: note.brightness)
  envelope = GainNode(context, gain: 0)
  panner = StereoPannerNode(context, pan: note.pan)
  envelope.gain.set_value_at_time(0, start)
  envelope.gain.linear_ramp_to_value_at_time(note.volume, start + note.attack)
  envelope.gain.exponential_ramp_to_value_at_time(0.001, end)
  muffler.connect(envelope)
  envelope.connect(panner)
  panner.connect(mixer)
  (source, pitch) = match note.source {
    :tone => tone_into(context, muffler)
    :noise => noise_into(context, noise, muffler)
  }

  pitch.set_value_at_time(note.pitch, start)
  pitch.exponential_ramp_to_value_at_time(note.pitch * note.bend, end)
  source.start(start)
  source.stop(end)
}

// These two return the source to start, and the control for its pitch.
fn tone_into(context: AudioContext, next: AudioNode) -> (AudioScheduledSourceNode, AudioParam) {
  oscillator = OscillatorNode(context, type: :triangle)
  oscillator.connect(next)
  (oscillator, oscillator.frequency)
}

fn noise_into(
  context: AudioContext,
  noise: AudioBuffer,
  next: AudioNode,
) -> (AudioScheduledSourceNode, AudioParam) {
  hiss = AudioBufferSourceNode(context, buffer: noise, loop_value: true)
  band = BiquadFilterNode(context, type: :bandpass)
  hiss.connect(band)
  band.connect(next)
  (hiss, band.frequency)
}
