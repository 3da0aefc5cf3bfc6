// Paints a scene.
import browser
import ../rules/earshot { Vendor }
import ./brush { Brush, comic_font, prepare }
import ./finale { draw_finale }
import ./layer { Layer }
import ./layout { player_y, stage_height, stall_x, waiting_x, window_y }
import ./lettering { Typeface, Word, draw_balloon, draw_shout, fit }
import ./people { Face, draw_player }
import ./scene { Scene, reach_of }
import ./sky { draw_rain, draw_sky }
import ./stalls { draw_baskets, draw_neighbor, draw_signal, pitch }
import ./town { draw_awnings, draw_garlands, draw_town }
import ./train { draw_train }

pub type Stage { canvas: HTMLCanvasElement, town: Layer, baskets: Layer }

pub fn Stage.new(canvas: HTMLCanvasElement) -> Stage {
  Stage { canvas, town: Layer(), baskets: Layer() }
}

pub fn Stage.draw(self, scene: Scene) {
  // Beyond two pixels to the point, the extra sharpness isn't worth the frames that it costs.
  density = min(window.device_pixel_ratio, 2.0)
  across = (F64(@canvas.client_width) * density).to_int_clamped(1, 4096)
  down = (F64(@canvas.client_height) * density).to_int_clamped(1, 4096)
  brush = prepare(@canvas, across, down, stage_height) else return
  view_width = stage_height * F64(across) / F64(down)
  left = scene.left_edge(view_width)
  brush.at(-left, 0, () => {
    @draw_scene(brush, scene)
    draw_voices(brush, scene, left, left + view_width)
  })
}

fn Stage.draw_scene(self, brush: Brush, scene: Scene) {
  // The bar is given the same reach that the window's position is worked out from.
  claim before draw_earshot(_, reach, window_x) {
    identical(reach, reach_of(scene.day)) and identical(window_x, scene.window_x)
  }

  claim before draw_train(_, passenger) { identical(passenger, scene.passenger) }

  draw_sky(brush, scene.day.sky, scene.time)
  @town.draw(brush, draw_town)
  draw_awnings(brush, scene.folded, scene.time)
  draw_garlands(brush, scene.day.sky, scene.time)
  draw_signal(brush, scene.is_signal_green)
  brush.at(scene.window_x, window_y + 0.8 * (scene.window_x / 9.0).sin(), () => {
    draw_train(brush, scene.passenger, scene.day.prop, scene.window_x)
  })

  if scene.shows_earshot { draw_earshot(brush, reach_of(scene.day), scene.window_x) }
  for vendor in Vendor.all { draw_neighbor(brush, vendor, neighbor_face(scene, vendor)) }
  brush.at(stall_x, player_y, () => {
    if scene.ending is some(bond) {
      draw_finale(brush, bond)
    } else {
      draw_player(brush, scene.player)
    }
  })

  @baskets.draw(brush, draw_baskets)
  draw_rain(brush, scene.day.sky, scene.time)
}

// The player's balloon fits between his chin and the foot of the stage. From anywhere above him,
// its tail would have to cross her path.
fn draw_speech(brush: Brush, words: [Word], left: F64, right: F64) {
  typeface = Typeface { style: "700", family: comic_font, size: 30 }
  block = fit(brush, words, typeface, min(right - left - 56.0, 960.0), 65)
  margin = block.width() / 2.0 + 28.0
  x = min(max(stall_x + 56.0, left + margin), right - margin)
  padding = 5.0
  y = stage_height - 2.0 - padding - block.height() / 2.0
  root = y - block.height() / 2.0
  tail = "M{stall_x + 34.0} {root} L{stall_x + 24.0} {player_y + 12.0} L{stall_x + 78.0} {root}z"
  draw_balloon(brush, block, x, y, tail, padding: padding)
}

// Balloons are kept between the edges of the part of the stage that's in view.
fn draw_voices(brush: Brush, scene: Scene, left: F64, right: F64) {
  if not scene.speech.is_empty() { draw_speech(brush, scene.speech, left, right) }
  if scene.cry is some(cry) {
    x = min(max(pitch(cry.vendor).0, left + 160.0), right - 160.0)
    brush.at(
      x,
      372,
      scale: 1.0 + 0.03 * (scene.time * 30.0).sin(),
      angle: -0.08,
      () => draw_shout(brush, cry.words),
    )
  }
}

// The neighbors chatter as much as the day is loud, and otherwise watch the window like everyone
// else.
fn neighbor_face(scene: Scene, vendor: Vendor) -> Face {
  if scene.cry?.vendor == vendor { return Face { mood: :smitten, mouth: 1.4 } }
  (x, _) = pitch(vendor)
  is_talking =
    (scene.time * 0.3 + x / 700.0).floor_mod(1.0) < F64(Int(scene.day.conditions.din)) * 0.3
  Face {
    gaze: ((scene.window_x - x) / 200.0).clamp(-1.0, 1.0),
    mouth: if is_talking { 0.35 + 0.3 * (scene.time * 14.0 + x).sin() } else { 0.0 },
  }
}

const gauge_y = 170.0

// A bar as long as the voice carries, with a pointer over the passenger's head.
fn draw_earshot(brush: Brush, reach: F64, window_x: F64) {
  (from, to) = (stall_x - reach, stall_x + reach)
  brush.block(from, gauge_y, 2.0 * reach, 180, "#fff6c41c")
  brush.pen.set_line_dash([2.0, 9.0])
  brush.line("M{from} {gauge_y} v180 M{to} {gauge_y} v180", width: 4)
  brush.pen.set_line_dash(List<F64>())
  brush.box(from, gauge_y - 11.0, 2.0 * reach, 22, "#e6ded6", radius: 11)

  remaining = to - max(window_x, from)
  if remaining > 0.0 {
    brush.box(to - remaining, gauge_y - 11.0, remaining, 22, "#ffc247", radius: 11)
  }

  if window_x <= waiting_x {
    brush.write("W I T H I N   E A R S H O T", stall_x, gauge_y + 1.0, "700 13px {comic_font}")
  }

  if window_x <= to {
    brush.shape("M{window_x} {gauge_y + 26.0} l-11 -18 h22z", "#ffc247")
  }
}
