// The far side of the track: shophouses, and the stalls whose awnings have to fold.
import ../story/day { Sky }
import ./brush { Brush, paper, scatter }
import ./layout { rail_y, stage_width }
import ./produce { Produce, draw_heap }

const bay_width = 160.0

data Bay { wall: Text, roof_y: F64, awning: Text, produce: Produce }

const bays: List<Bay> = [
  Bay { wall: "#e9c9a0", roof_y: 118, awning: "#4f8fba", produce: :limes },
  Bay { wall: "#c4d6bd", roof_y: 100, awning: "#e0a23c", produce: :chillies },
  Bay { wall: "#eab8a4", roof_y: 124, awning: "#3f9a82", produce: :eggs },
  Bay { wall: "#f0dca8", roof_y: 92, awning: "#d9534a", produce: :limes },
  Bay { wall: "#b9cfd6", roof_y: 120, awning: "#4f8fba", produce: :chillies },
  Bay { wall: "#e7bfc2", roof_y: 104, awning: "#e0a23c", produce: :aubergines },
  Bay { wall: "#d3d9ae", roof_y: 126, awning: "#c2568c", produce: :eggs },
  Bay { wall: "#ecc79a", roof_y: 96, awning: "#3f9a82", produce: :chillies },
]

// The train waits beside this many bays, which have folded already.
const bays_before_signal = 3

pub fn draw_town(brush: Brush) {
  draw_skyline(brush)
  for i, bay in bays {
    brush.at(F64(i) * bay_width, 0, () => draw_house(brush, bay, i))
  }

  draw_track(brush)
  for i, bay in bays {
    brush.at(F64(i) * bay_width, 0, () => draw_stall(brush, bay))
  }
}

// `folded` goes from 0, when the awnings hang over the track, to 1. It runs down the market like a
// wave.
pub fn draw_awnings(brush: Brush, folded: F64, time: F64) {
  for i, bay in bays {
    turn = i - bays_before_signal
    own_fold = if turn < 0 { 1.0 } else { (folded * 2.0 - F64(turn) * 0.25).clamp(0.0, 1.0) }
    breeze = (time * 1.3 + F64(i)).sin()
    brush.at(F64(i) * bay_width, 0, () => draw_awning(brush, bay.awning, own_fold, breeze))
  }
}

pub fn draw_garlands(brush: Brush, sky: Sky, time: F64) {
  for left in [0.0, 427.0, 854.0] { draw_garland(brush, left, sky == :lanterns, time) }
}

fn draw_skyline(brush: Brush) {
  haze = "#5b6f8a44"
  brush.flat("M990 130 q34 -10 38 -52 l7 -8 l5 -56 l5 56 l7 8 q4 42 38 52z", haze)
  for x in [425.0, 668.0, 745.0, 1105.0] {
    brush.at(x, 78.0 + (x * 0.7).sin() * 12.0, () => {
      brush.flat(
        "M-3 70 L-2 0 q-18 -2 -32 14 q4 -22 28 -20 q-12 -12 -28 -8 q18 -14 34 4 q12 -20 32 -8 q-18 -2 -26 12 q22 -4 28 20 q-14 -16 -32 -14 L3 70z",
        haze,
      )
    })
  }
}

fn draw_house(brush: Brush, bay: Bay, seed: Int) {
  brush.box(0, bay.roof_y, bay_width, 410.0 - bay.roof_y, bay.wall)
  brush.shape("M-5 {bay.roof_y} l12 -16 h146 l12 16z", "#b9705a")
  for i in 0..3 {
    x = 18.0 + 46.0 * F64(i)
    y = bay.roof_y + 20.0
    is_open = scatter(seed * 3 + i + 1) < 0.35
    brush.box(x, y, 32, 44, if is_open { "#5a4a5c" } else { "#7fa69c" }, radius: 5)
    if not is_open { brush.line("M{x + 16.0} {y} v44", width: 1.5) }
  }
}

fn draw_stall(brush: Brush, bay: Bay) {
  brush.box(10, 212, 140, 190, "#5a4a5c")
  brush.line("M80 212 v44", width: 1.5)
  brush.dot(80, 264, 22, "#ffe9a022")
  brush.oval(80, 263, 6, 8, "#ffe9a0")
  brush.line("M18 306 h124", color: "#a9805b", width: 5)
  for i in 0..5 {
    brush.box(
      23.0 + 24.0 * F64(i),
      284,
      17,
      20,
      if i % 2 == 0 { bay.awning } else { bay.wall },
      radius: 4,
    )
  }

  for x in [46.0, 114.0] {
    brush.at(x, 366, scale: 0.72, () => draw_heap(brush, bay.produce))
  }

  brush.box(6, 364, 148, 42, "#c08f5f")
  brush.line("M6 385 h148", color: "#8a6240", width: 1.5)
}

// An open awning reaches toward the viewer, so its hem is lower and wider than its hinge.
fn draw_awning(brush: Brush, color: Str, folded: F64, breeze: F64) {
  open = 1.0 - folded * folded * (3.0 - 2.0 * folded)
  hem = 214.0 + open * (92.0 + 2.0 * breeze)
  flare = 12.0 * open
  (top_stripe, hem_stripe) = (148.0 / 7.0, (148.0 + 2.0 * flare) / 7.0)
  brush.block(10, hem, 140, 26.0 * open, "#2b213030")
  brush.line("M{8.0 - flare} {hem} L12 404 M{152.0 + flare} {hem} L148 404", width: 3)
  for i in 0..7 {
    top = 6.0 + F64(i) * top_stripe
    left = 6.0 - flare + F64(i) * hem_stripe
    stripe = "M{top} 198 L{left} {hem} v5 a{hem_stripe / 2.0} 9 0 0 0 {hem_stripe} 0 v-5 L{top + top_stripe} 198z"
    brush.flat(stripe, if i % 2 == 0 { color } else { paper })
    brush.line(stripe, width: 1.5)
  }

  brush.line("M6 198 h148 L{154.0 + flare} {hem} H{6.0 - flare}z")
}

fn draw_track(brush: Brush) {
  brush.box(-5, 404, stage_width + 10.0, 130, "#cdb391")
  brush.block(0, 412, stage_width, 36, "#a8937e")
  var sleepers = ""
  for i in 0..33 { sleepers.add("M{i * 40} 413 l-10 32 h17 l8 -32z") }
  brush.flat(sleepers, "#725645")
  for y in [rail_y - 13.0, rail_y + 5.0] { brush.box(-5, y, stage_width + 10.0, 5, "#d5d9de") }
}

fn draw_garland(brush: Brush, left: F64, has_lanterns: Bool, time: F64) {
  brush.line("M{left} 128 q213.5 70 427 0", width: 1.5)
  for i in 1..12 {
    along = F64(i) / 12.0
    color = bays[i % bays.size].awning
    sway = 0.12 * (time * 2.0 + F64(i)).sin()
    brush.at(left + 427.0 * along, 128.0 + 140.0 * along * (1.0 - along), angle: sway, () => {
      if has_lanterns {
        brush.dot(0, 14, 22, "#ffd66b55")
        brush.oval(0, 14, 12, 13, if i % 2 == 0 { "#f0553f" } else { "#ffc247" })
        brush.line("M0 2 q-9 12 0 24 q9 -12 0 -24 M0 27 v7", width: 1)
      } else {
        brush.flat("M-9 0 h18 l-9 20z", color)
      }
    })
  }
}
