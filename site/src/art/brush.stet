// A canvas's pen, with the comic's habits: flat colors inside an ink line. Paths are SVG's.
import browser
import math { tau }

pub const ink = "#2b2130"
pub const faint = "#a89ea6"
pub const paper = "#fffaf0"

pub const comic_font =
  `"Chalkboard SE", "Comic Neue", "Trebuchet MS", "Liberation Sans", sans-serif`

pub const book_font = `"Iowan Old Style", "Palatino Linotype", Georgia, "Liberation Serif", serif`

pub data Brush { pen: CanvasRenderingContext2D }

pub fn Brush.flat(self, path: Str, color: Str) {
  @pen.fill_style = color
  @pen.fill(Path2D(path))
}

pub fn Brush.line(self, path: Str, color: Str = ink, width: F64 = 2.5) {
  @pen.stroke_style = color
  @pen.line_width = width
  @pen.stroke(Path2D(path))
}

pub fn Brush.shape(self, path: Str, color: Str) {
  @flat(path, color)
  @line(path)
}

pub fn Brush.block(self, x: F64, y: F64, width: F64, height: F64, color: Str) {
  @pen.fill_style = color
  @pen.fill_rect(x, y, width, height)
}

pub fn Brush.box(self, x: F64, y: F64, width: F64, height: F64, color: Str, radius: F64 = 2.0) {
  @pen.begin_path()
  @pen.round_rect(x, y, width, height, radius)
  @fill_and_outline(color)
}

pub fn Brush.oval(self, x: F64, y: F64, across: F64, down: F64, color: Str, tilt: F64 = 0.0) {
  @pen.begin_path()
  @pen.ellipse(x, y, across, down, tilt, 0, tau)
  @fill_and_outline(color)
}

pub fn Brush.dot(self, x: F64, y: F64, radius: F64, color: Str = ink) {
  @pen.begin_path()
  @pen.arc(x, y, radius, 0, tau)
  @pen.fill_style = color
  @pen.fill()
}

fn Brush.fill_and_outline(self, color: Str) {
  @pen.fill_style = color
  @pen.fill()
  @pen.stroke_style = ink
  @pen.line_width = 2.5
  @pen.stroke()
}

pub fn Brush.write(
  self,
  text: Str,
  x: F64,
  y: F64,
  font: Str,
  color: Str = ink,
  align: CanvasTextAlign = :center,
) {
  @pen.font = font
  @pen.fill_style = color
  @pen.text_align = align
  @pen.text_baseline = :middle
  @pen.fill_text(text, x, y)
}

// Draws with the origin moved to a point.
pub fn Brush.at(self, x: F64, y: F64, draw: fn(), scale: F64 = 1.0, angle: F64 = 0.0) {
  @pen.save()
  @pen.translate(x, y)
  @pen.rotate(angle)
  @pen.scale(scale, scale)
  draw()
  @pen.restore()
}

pub fn Brush.within(self, x: F64, y: F64, width: F64, height: F64, draw: fn()) {
  @pen.save()
  @pen.begin_path()
  @pen.rect(x, y, width, height)
  @pen.clip()
  draw()
  @pen.restore()
}

// Gives the canvas this many pixels, and a brush for which it's `height` units high.
pub fn prepare(
  canvas: HTMLCanvasElement,
  pixels_across: Int,
  pixels_down: Int,
  height: F64,
) -> Brush? {
  if canvas.width != pixels_across { canvas.width = pixels_across }
  if canvas.height != pixels_down { canvas.height = pixels_down }
  pen = try canvas.get_context("2d")
  scale = F64(pixels_down) / height
  pen.set_transform(scale, 0, 0, scale, 0, 0)
  pen.line_join = :round
  pen.line_cap = :round
  Brush { pen }
}

// Whether the browser has wiped a canvas since it was prepared, which also resets its pen. Stet has
// no handler for the event that says so.
pub fn is_wiped(canvas: HTMLCanvasElement) -> Bool { canvas.get_context("2d")?.line_join == :miter }

// A number from 0 to 1 that looks random, and is always the same for a seed.
pub fn scatter(seed: Int) -> F64 { ((F64(seed) * 12.9898).sin() * 43758.5453).floor_mod(1.0) }
