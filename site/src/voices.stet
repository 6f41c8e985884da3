// What each cue sounds like.
import ./rules/drums { Drum, last_count }
import ./rules/furniture { Furniture }
import ./rules/jolt { Beat }
import ./rules/show { Cue }

pub type Source = tone | noise

// A note swells for `attack` seconds and fades for `decay`, while it slides from `pitch` to
// `pitch * bend`. Everything above `brightness` is filtered out. Both of those are in hertz.
pub data Note {
  source: Source,
  pitch: F64,
  volume: F64,
  decay: F64,
  bend: F64 = 1.0,
  attack: F64 = 0.003,
  brightness: F64 = 12000.0,
  pan: F64 = 0.0,
  delay: F64 = 0.0,
}

// A wind-up swells for `lead` seconds, so that it's loudest as its beat lands.
pub fn notes_for(cue: Cue, lead: F64) -> List<Note> {
  match cue {
    :wind_up(beat) => beat.drums().flat_map(drum => wind_up(drum, beat, lead))
    :beat(beat) if beat.count == last_count => strikes(beat) + [cymbal]
    :beat(beat) => strikes(beat)
    :knock(kind) => knock(kind)
    :crash => crash
    :flash => flashbulb
    :curtain => fanfare()
    :hand(_) => []
  }
}

// The pitches are in the same ratios as the rhythms, which happens to make a minor chord.
fn pitch_of(drum: Drum) -> F64 { 588.0 / F64(drum.period) }

fn pan_of(drum: Drum) -> F64 { drum.middle * 0.35 }

// The share of its kick that the drum has left under its load.
fn liveliness(drum: Drum, beat: Beat) -> F64 {
  beat.speed(drum) / Beat { count: beat.count }.speed(drum)
}

fn strikes(beat: Beat) -> List<Note> { beat.drums().flat_map(drum => strike(drum, beat)) }

// Weight makes a drum quieter, shorter and duller, in step with its kick.
fn strike(drum: Drum, beat: Beat) -> List<Note> {
  life = liveliness(drum, beat)
  boom = Note {
    source: :tone,
    pitch: pitch_of(drum) * 1.1,
    bend: 0.8,
    volume: 0.2 + 0.4 * life,
    decay: 0.06 + (0.3 + 0.12 * F64(drum.period)) * life,
    brightness: 400.0 + 6000.0 * life * life,
    pan: pan_of(drum),
  }

  overtone = Note { ..boom, pitch: boom.pitch * 1.59, volume: 0.25 * life, decay: boom.decay / 2.0 }
  slap = Note { ..boom, source: :noise, pitch: boom.pitch * 8.0, decay: 0.04 + 0.12 * life }
  [boom, overtone, slap]
}

fn wind_up(drum: Drum, beat: Beat, lead: F64) -> List<Note> {
  hum = Note {
    source: :tone,
    pitch: pitch_of(drum) * 1.8,
    bend: 1.12,
    volume: 0.03 + 0.04 * liveliness(drum, beat),
    attack: lead,
    decay: 0.04,
    pan: pan_of(drum),
  }

  [hum, Note { ..hum, source: :noise, pitch: hum.pitch * 3.0, bend: 2.5, volume: hum.volume * 2.0 }]
}

fn knock(kind: Furniture) -> List<Note> {
  pitch = 1300.0 / F64(kind.kilograms).sqrt()
  thud = Note { source: :tone, pitch, bend: 0.7, volume: 0.07, decay: 0.07 }
  [thud, Note { ..thud, source: :noise, pitch: pitch * 4.0, decay: 0.04 }]
}

const cymbal = Note { source: :noise, pitch: 6000.0, volume: 0.5, decay: 2.5 }

const crash: List<Note> = [
  Note { source: :noise, pitch: 700.0, bend: 0.4, volume: 0.4, decay: 0.5 },
  Note { source: :noise, pitch: 4500.0, volume: 0.15, decay: 0.7, delay: 0.08 },
]

const flashbulb: List<Note> = [
  Note { source: :noise, pitch: 3000.0, bend: 0.2, volume: 0.7, decay: 0.3 },
  Note { source: :tone, pitch: 1800.0, bend: 2.0, volume: 0.03, decay: 1.5 },
]

fn fanfare() -> List<Note> {
  pitches = [196.0, 247.0, 294.0, 392.0]
  List.filled_by(pitches.size, index => {
    Note { source: :tone, pitch: pitches[index], volume: 0.2, decay: 1.4, delay: 0.09 * F64(index) }
  })
}
