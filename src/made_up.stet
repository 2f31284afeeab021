// Makes up two runs over one piece of track, with a known drift, to try the aligner on.
import math { tau }
import random
import ./anchors { Anchor, PartsPerMillion }
import ./runs { Channel, Run }
import ./units { Millimeters, Position, Reading }

const drift_period = 1_500_000.0  // The drift rises and falls over this many millimeters.
const ripple_wavelength = 1500.0
const fade_length = 4000.0  // over which ordinary track turns into a patch

// All places are given as the earlier run's odometer has them, which starts at 0.
pub data Scenario {
  seed: Int = 1,
  length: Millimeters = 1_000_000,
  spacing: Millimeters = 250,
  start_offset: Millimeters = 12_340,  // what the new run's odometer shows at the start
  drift: PartsPerMillion = 3000,       // the fastest that it drifts
  noise: F64 = 0.1,                    // each sensor's standard deviation
  anchor_spacing: Millimeters = 1_000_000,
  anchor_error: Millimeters = 500,  // the most that an anchor is off by
  patches: List<Patch> = [],
  defects: List<Defect> = [],
}

pub data Patch { from: Millimeters, to: Millimeters, kind: PatchKind }

pub type PatchKind =
  | flat        // no shape in either run
  | repetitive  // the same ripple over and over
  | missing     // the new run's sensors gave nothing
  | relaid      // other track was laid between the runs

// A dip in the channel "level", with its depth in each run.
pub data Defect { at: Millimeters, width: Millimeters, earlier_depth: F64, new_depth: F64 }

pub data Survey { earlier: Run, new: Run, anchors: List<Anchor> }

table Sensor | design: F64 | roughness: F64 {
  level      | 0.0         | 1.0
  gauge      | 1435.0      | 0.6
}

// One of the two runs.
pub type Pass = earlier | new

// Where a place really is on the new run's odometer, which is what alignment should find.
pub fn Scenario.true_new(self, earlier: Millimeters) -> Millimeters {
  (F64(earlier) + @offset_at(F64(earlier))).round().to_int() else panic("the offset is finite")
}

pub fn Scenario.survey(self) -> Survey {
  require @length >= @spacing >= 1, @anchor_spacing >= 1, @anchor_error >= 0, @drift <= 500_000

  var rng = random.new(@seed)
  tracks = Sensor.all.map(_ => Track {
    laid: Roughness(edit rng, @length),
    relaid: Roughness(edit rng, @length),
  })

  var anchors = List<Anchor>()
  for at in 0..=@length by @anchor_spacing {
    error = rng.between(-@anchor_error, @anchor_error)
    anchors.push(Anchor { name: "post {anchors.size}", earlier: at, new: @true_new(at) + error })
  }

  earlier = @measure(:earlier, tracks, edit rng)
  Survey { earlier, new: @measure(:new, tracks, edit rng), anchors }
}

fn Scenario.offset_at(self, place: F64) -> F64 {
  wobble = drift_period / tau * (tau * place / drift_period).sin()
  F64(@start_offset) + F64(@drift) / 1e6 * (0.4 * place + 0.6 * wobble)
}

fn Scenario.measure(self, pass: Pass, tracks: [Track], edit rng: random.Rng) -> Run {
  (start, end) = if pass == :new { (@true_new(0), @true_new(@length)) } else { (0, @length) }
  var positions = List<Position>(), place = 0.0
  var channels = Sensor.all.map(sensor => Channel { name: sensor.name, readings: [] })
  for position in start..=end by @spacing {
    positions.push(position)

    // Starting from the row before, a few rounds find the place that the odometer is showing.
    for _ in 0..4 {
      place = F64(position) - if pass == :new { @offset_at(place) } else { 0.0 }
    }

    for i, sensor in Sensor.all {
      height = @height(pass, sensor, tracks[i], place)
      noise = @noise * rng.normal()
      channels[i].readings.push(height.map(value => to_reading(sensor.design + value + noise)))
    }
  }

  Run(positions, channels) catch _ { panic("a made-up run is valid") }
}

fn to_reading(value: F64) -> Reading {
  units.reading_from_float(value.round_to(3)) else panic("made-up readings are small")
}

fn Scenario.height(self, pass: Pass, sensor: Sensor, track: Track, place: F64) -> F64? {
  var height = sensor.roughness * track.laid.at(place)
  for patch in @patches {
    inside = min(place - F64(patch.from), F64(patch.to) - place)
    if inside < 0.0 { continue }
    patched = match patch.kind {
      :flat => 0.0
      :repetitive => sensor.roughness * (tau * place / ripple_wavelength).sin()
      :missing if pass == :new => return none
      :relaid if pass == :new => sensor.roughness * track.relaid.at(place)
      :missing | :relaid => height
    }

    height += (patched - height) * min(inside / fade_length, 1.0)
  }

  if sensor == :level {
    for defect in @defects { height -= defect.depth_at(pass, place) }
  }

  height
}

fn Defect.depth_at(self, pass: Pass, place: F64) -> F64 {
  across = (place - F64(@at)) / F64(@width)
  if across.abs() >= 0.5 { return 0.0 }
  depth = if pass == :new { @new_depth } else { @earlier_depth }
  depth * (1.0 + (tau * across).cos()) / 2.0
}

data Track { laid: Roughness, relaid: Roughness }

// Random bumps of several lengths, with longer ones higher, as on real track.
type Roughness { layers: List<Layer> }
data Layer { pitch: F64, heights: List<F64> }

fn Roughness.new(edit rng: random.Rng, length: Millimeters) -> Roughness {
  layers = [(900, 0.3), (2300, 0.6), (6100, 0.9)].map(((pitch, height)) => Layer {
    pitch: F64(pitch),
    heights: List.filled_by(length / pitch + 4, _ => height * rng.normal()),
  })

  Roughness { layers }
}

fn Roughness.at(self, place: F64) -> F64 {
  var total = 0.0
  for layer in @layers {
    // There's a spare bump at each end, for a row that rounding puts just off the track.
    along = place / layer.pitch + 1.0
    bump = along.floor().to_int() else panic("the place is on the track")
    share = along - along.floor()
    eased = share * share * (3.0 - 2.0 * share)
    total += layer.heights[bump] + (layer.heights[bump + 1] - layer.heights[bump]) * eased
  }

  total
}
