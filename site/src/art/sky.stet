// The weather, both behind the town and in front of it. `time` is in seconds.
import browser
import ../story/day { Sky }
import ./brush { Brush, scatter }
import ./layout { stage_height, stage_width }

// The colors at the top of the sky and at the horizon.
pub table sky_colors(sky: Sky) -> (Str, Str) {
  :clear or :rainbow => ("#7cc6e0", "#e3f3e4")
  :hot               => ("#ffcf6b", "#fff3c9")
  :gray              => ("#a9b7c0", "#e2e3da")
  :rain              => ("#7f95a8", "#c3d0d1")
  :storm             => ("#3d4566", "#7d8aa0")
  :lanterns          => ("#b79ad6", "#ffd9b8")
  :golden            => ("#f7a878", "#ffecb3")
}

const rainbow: List<Text> = ["#ee8a7d", "#f6bd6b", "#f7e78b", "#97d39b", "#84b7e8", "#b79ad6"]

pub fn draw_sky(brush: Brush, sky: Sky, time: F64) {
  (top, horizon) = sky_colors(sky)
  gradient = brush.pen.create_linear_gradient(0, 0, 0, 190)
  gradient.add_color_stop(0, top)
  gradient.add_color_stop(1, horizon)
  brush.pen.fill_style = gradient
  brush.pen.fill_rect(0, 0, stage_width, stage_height)

  if sky is :hot | :golden {
    brush.dot(880, 62, 62, "#fffbe055")
    brush.dot(880, 62, 40, "#fffbe0")
  }

  if sky == :rainbow {
    for i, color in rainbow {
      radius = 330.0 - 10.0 * F64(i)
      brush.line(
        "M{800.0 - radius} 345 a{radius} {radius} 0 0 1 {2.0 * radius} 0",
        color: color,
        width: 11,
      )
    }
  }

  if sky != :hot {
    draw_clouds(brush, if is_wet(sky) { "#56607a66" } else { "#ffffffb0" }, time)
  }
}

fn draw_clouds(brush: Brush, color: Str, time: F64) {
  for i in 0..5 {
    x = (F64(i) * 310.0 + time * 5.0).floor_mod(1550.0) - 200.0
    brush.at(x, 40.0 + 45.0 * scatter(i + 3), scale: 0.7 + 0.6 * scatter(i + 9), () => {
      brush.flat(
        "M0 0 a16 16 0 0 1 20 -20 a27 27 0 0 1 50 -6 a19 19 0 0 1 32 10 a10 10 0 0 1 12 16z",
        color,
      )
    })
  }
}

fn is_wet(sky: Sky) -> Bool { sky is :rain | :storm }

pub fn draw_rain(brush: Brush, sky: Sky, time: F64) {
  if not is_wet(sky) { return }
  (count, slant, gloom) = if sky == :storm {
    (170, -14, "#1d245038")
  } else {
    (90, -4, "#2d426018")
  }

  brush.block(0, 0, stage_width, stage_height, gloom)

  var drops = ""
  for i in 0..count {
    y = (scatter(i) * stage_height + time * 620.0).floor_mod(stage_height)
    x = (scatter(i + 500) * stage_width + y * F64(slant) / 22.0).floor_mod(stage_width)
    drops.add("M{x.to_fixed(0)} {y.to_fixed(0)} l{slant} 22")
  }

  brush.line(drops, color: "#ffffff90", width: 1.5)
}
