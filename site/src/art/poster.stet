// The whole strip on one sheet, to keep or to send to a friend.
import browser
import ../rules/comic { panels }
import ../rules/diary { Diary }
import ../story/story { day_count }
import ./brush { Brush, book_font, paper, prepare }
import ./panel { draw_frame, draw_last_panel, draw_panel, frame_height, panel_height, panel_width }
import ./people { Face, draw_passenger }
import ./train { livery }

const most_columns = 4
const margin = 30.0
const gap = 16.0

// Some phones refuse a canvas of over 16 million pixels, and a full sheet at this scale has 15.
const pixels_per_unit = 1.5

// A title comes first, and the thirty-first morning last if the story is over.
pub fn draw_poster(diary: Diary, is_ended: Bool) -> HTMLCanvasElement? {
  // It draws only the diary's own panels, and ends with her answer to the thirtieth day.
  claim before draw_panel(_, panel) { panels(diary).has(panel) }
  claim if result is not none { draw_panel.calls.size == diary.passings.size }
  claim before draw_last_panel(_, bond, card) {
    is_ended and bond == diary.bond() and card == diary.card(30)
  }

  claim if is_ended and result is not none { draw_last_panel called }

  // The days come in order, each in a cell of its own after the title's.
  claim before draw_panel(_, panel) { panel.number == draw_panel.calls.size + 1 }
  claim before in_cell(_, cell) { cell == in_cell.calls.size }

  count = 1 + diary.passings.size + (if is_ended { 1 } else { 0 })
  width = 2.0 * margin + F64(min(count, most_columns)) * (panel_width + gap) - gap
  height = 2.0 * margin + F64(count.ceil_div(most_columns)) * panel_height
  canvas = document.create_element("canvas")
  brush = try prepare(canvas, pixels(width), pixels(height), height)
  brush.block(0, 0, width, height, paper)

  in_cell(brush, 0, () => draw_title(brush))
  for panel in panels(diary) { in_cell(brush, panel.number, () => draw_panel(brush, panel)) }
  if is_ended {
    in_cell(brush, count - 1, () => draw_last_panel(brush, diary.bond(), diary.card(day_count)))
  }

  canvas
}

fn pixels(units: F64) -> Int { (units * pixels_per_unit).to_int_clamped() }

fn in_cell(brush: Brush, cell: Int, draw: fn()) {
  (column, row) = (F64(cell % most_columns), F64(cell / most_columns))
  brush.at(margin + column * (panel_width + gap), margin + row * panel_height, draw)
}

fn draw_title(brush: Brush) {
  draw_frame(brush, "A friendship built from beginnings", () => {
    brush.block(0, 0, panel_width, frame_height, livery)
    brush.write("As the Train", 200, 92, "italic 700 56px {book_font}", color: paper)
    brush.write("Goes By", 200, 152, "italic 700 56px {book_font}", color: paper)
    brush.at(200, 304, scale: 1.5, () => draw_passenger(brush, Face { mood: :puzzled }, :nothing))
  })
}
