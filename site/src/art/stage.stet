// Paints the market as it is at one instant.
import browser
import ../story/day { Day }
import ./brush { prepare }
import ../rules/earshot { Vendor }
import ./layout { stage_height, waiting_x, window_y }
import ./people { Face }
import ./stalls { draw_neighbor, draw_own_stall, draw_signal }
import ./train { draw_train }
import ./sky { draw_rain, draw_sky }
import ./town { draw_town }

pub fn draw_stage(canvas: HTMLCanvasElement, day: Day, time: F64) {
  // Beyond two pixels to the point, the extra sharpness isn't worth the frames that it costs.
  density = min(window.device_pixel_ratio, 2.0)
  across = (F64(canvas.client_width) * density).to_int_clamped(1, 4096)
  down = (F64(canvas.client_height) * density).to_int_clamped(1, 4096)
  brush = prepare(canvas, across, down, stage_height) else return
  draw_sky(brush, day.sky, time)
  draw_town(brush, day.sky, 0.0, time)
  draw_signal(brush, false)
  brush.at(waiting_x, window_y, () => draw_train(brush, Face { gaze: 1.0 }, day.prop, 0.0))
  for vendor in Vendor.all { draw_neighbor(brush, vendor, Face {}) }
  draw_own_stall(brush, Face { gaze: -1.0 })
  draw_rain(brush, day.sky, time)
}
