// A part of the stage that never moves. It's painted once, and then copied into each frame.
import browser
import ./brush { Brush, prepare }
import ./layout { stage_height, stage_width }

pub type Layer { canvas: HTMLCanvasElement }

pub fn Layer.new() -> Layer {
  canvas = document.create_element("canvas")
  canvas.height = 0
  Layer { canvas }
}

// `paint` is only called if the stage has changed its size.
pub fn Layer.draw(self, brush: Brush, paint: fn(Brush)) {
  down = brush.pen.canvas.height
  scale = F64(down) / stage_height
  across = (stage_width * scale).ceil()
  if @canvas.height != down
      and prepare(@canvas, across.to_int_clamped(), down, stage_height) is some(own) {
    paint(own)
  }

  brush.pen.draw_image(@canvas, 0, 0, across / scale, stage_height)
}
