// The 8:40. Its origin is the middle of the passenger's window, which is just behind the cab.
import ../story/day { Prop }
import ./brush { Brush, ink, paper }
import ./layout { rail_y, window_y }
import ./people { Face, draw_passenger, draw_stranger }

pub const livery = "#c8402f"
pub const cream = "#f8e7bd"

const window_spacing = 215.0
const stranger_count = 4
const tail_x = -990.0
const floor_y = rail_y - window_y - 22.0

// `travelled` turns the wheels.
pub fn draw_train(brush: Brush, passenger: Face?, prop: Prop, travelled: F64) {
  for x in [-900.0, -830.0, -420.0, -350.0, 70.0, 140.0] { draw_wheel(brush, x, travelled) }
  draw_carriage(brush)
  draw_cab(brush)
  for seat in 0..stranger_count {
    brush.at(-window_spacing * F64(seat + 1), 0, () => {
      draw_window(brush, "#c9c2b4", () => draw_stranger(brush, seat, Face { gaze: 0.5 }))
    })
  }

  draw_window(brush, "#fff3cf", () => {
    if passenger is some(face) { draw_passenger(brush, face, prop) }
  })
}

pub fn draw_window(brush: Brush, light: Str, draw_occupant: fn()) {
  brush.box(-88, -72, 176, 146, light, radius: 16)
  brush.within(-86, -70, 172, 144, () => brush.at(0, -6, draw_occupant))
  brush.box(-94, 70, 188, 9, "#d5d9de", radius: 4)
}

fn draw_carriage(brush: Brush) {
  brush.shape("M{tail_x} -88 q4 -22 30 -22 H160 q30 0 40 22z", "#9aa3ad")
  brush.shape("M{tail_x} -88 H200 l26 140 H{tail_x}z", cream)
  brush.shape("M{tail_x} 52 H226 V{floor_y} H{tail_x}z", livery)
  brush.line("M{tail_x + 2.0} 98 H224", color: "#ffd83d", width: 5)
  brush.shape("M190 {floor_y} h36 l16 18 h-52z", "#5a4a5c")
}

fn draw_cab(brush: Brush) {
  brush.shape("M118 -66 h68 l17 96 h-85z", "#a9d8ea")
  brush.within(120, -64, 70, 93, () => {
    brush.at(152, -8, scale: 0.75, () => {
      brush.shape("M-38 60 q0 -32 38 -32 q38 0 38 32z", "#44557a")
      brush.oval(0, 0, 26, 28, "#d9a06f")
      brush.shape("M-27 -10 l-3 -22 h54 l2 14 l16 8z", "#44557a")
      brush.dot(13, 0, 3)
      brush.flat("M6 12 q10 -7 22 2z", ink)
    })
  })

  brush.oval(224, 74, 7, 12, paper)
}

fn draw_wheel(brush: Brush, x: F64, travelled: F64) {
  brush.at(x, rail_y - window_y - 19.0, angle: travelled / 24.0, () => {
    brush.oval(0, 0, 24, 24, "#4a4250")
    brush.line("M-17 0 h34 M0 -17 v34", color: "#9aa3ad")
  })
}
