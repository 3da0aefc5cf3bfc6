// One panel of the comic strip.
import browser
import ../rules/comic { Panel, finished_mark }
import ../rules/diary { Bond }
import ../rules/reply { Card, Mood }
import ../story/endings { ending_for }
import ./brush { Brush, book_font, comic_font, paper, scatter }
import ./finale { draw_finale }
import ./lettering { Block, Typeface, draw_balloon, fit, lettered }
import ./people { Face, draw_passenger, draw_player, echo_of }
import ./produce { draw_basket }
import ./sky { draw_rain, draw_sky, sky_colors }
import ./train { cream, draw_window, livery }

pub const panel_width = 400.0
pub const panel_height = 470.0

// The gutter is below the frame.
pub const frame_height = 420.0
const gutter_y = frame_height + 24.0

pub const pen_blue = "#23408e"

pub fn draw_panel(brush: Brush, panel: Panel) {
  // The balloon has the heard words and no others, and her card and her face are the panel's own.
  claim draw_balloon called
  claim before draw_balloon(_, block) {
    any fit(_, words) returned fitted {
      identical(fitted, block) and words == lettered(panel.balloon)
    }
  }

  claim if panel.card is not none { draw_card called }
  claim before draw_card(_, card) { panel.card == card }
  claim before draw_passenger(_, face) { face.mood == panel.mood }
  claim if panel.was_finished { draw_finished_mark called } else { draw_finished_mark never called }

  draw_frame(brush, "{panel.number}. {panel.day.title}", () => {
    brush.at(-scatter(panel.number) * 800.0, 0, () => draw_sky(brush, panel.day.sky, 0.0))
    draw_carriage(brush, panel)
    draw_seller(brush, panel.mood)
    draw_rain(brush, panel.day.sky, F64(panel.number))
    if panel.card is some(card) { draw_card(brush, card) }
    block = fit(
      brush,
      lettered(panel.balloon),
      Typeface { style: "700", family: comic_font, size: 22 },
      244,
      92,
    )
    x = 288.0 - max(block.width() + 32.0, 70.0) / 2.0
    draw_balloon(brush, block, x, 358, "M266 346 L314 340 L266 368z")
  })

  if panel.was_finished { draw_finished_mark(brush) }
  if not panel.gutter.is_empty() {
    indent = if panel.was_finished { mark_width + 4.0 } else { 0.0 }
    words = lettered("…{panel.gutter}", color: "#7d7078")
    fit(brush, words, Typeface { style: "italic", family: book_font, size: 18 }, 390.0 - indent, 44)
      .draw(brush, 200.0 + indent / 2.0, gutter_y)
  }
}

const mark_width = 70.0

// A stamp at the start of the gutter, beside the words that she got in the end.
fn draw_finished_mark(brush: Brush) {
  typeface = Typeface { style: "700", family: comic_font, size: 14 }
  block = fit(brush, lettered(finished_mark, color: pen_blue), typeface, mark_width - 8.0, 34)
  brush.box(2, gutter_y - 19.0, mark_width, 38, "#e9effc", radius: 6)
  block.draw(brush, 2.0 + mark_width / 2.0, gutter_y)
}

// The thirty-first morning has her answer to the thirtieth.
pub fn draw_last_panel(brush: Brush, bond: Bond, card: Card?) {
  claim if card is not none { draw_card called }
  claim before draw_card(_, drawn) { card == drawn }
  claim before draw_finale(_, drawn) { bond == drawn }

  draw_frame(brush, "31. {ending_for(bond).title}", () => {
    brush.block(0, 0, panel_width, frame_height, sky_colors(:golden).1)
    brush.dot(200, 330, 170, "#ffd27a")
    brush.at(
      if bond == :dear { 238.0 } else { 200.0 },
      272,
      scale: 1.3,
      () => draw_finale(brush, bond),
    )
    for x in [60.0, 200.0, 340.0] {
      brush.at(x, 408, scale: 1.2, () => draw_basket(brush, :mangoes))
    }

    if card is some(last) { draw_card(brush, last) }
  })
}

pub fn draw_frame(brush: Brush, title: Str, draw_picture: fn()) {
  brush.within(2, 2, panel_width - 4.0, frame_height - 4.0, draw_picture)
  font = "700 17px {book_font}"
  brush.pen.font = font
  brush.box(2, 2, brush.pen.measure_text(title).width + 22.0, 27, "#ffe9a8", radius: 0)
  brush.write(title, 13, 16.5, font, align: :left)
  brush.line("M2 2 H{panel_width - 2.0} V{frame_height - 2.0} H2z", width: 4)
}

// When a sentence is cut off, her window is already on its way out of the picture.
fn draw_carriage(brush: Brush, panel: Panel) {
  brush.box(-5, 112, 410, 30, "#9aa3ad")
  brush.box(-5, 130, 410, 150, cream)
  brush.box(-5, 274, 410, 150, livery)
  brush.line("M0 316 h400", color: "#ffd83d", width: 5)
  is_leaving = not panel.gutter.is_empty()
  x = if is_leaving { 222.0 } else { 128.0 }
  if is_leaving {
    brush.line("M40 172 h76 M16 200 h100 M58 228 h58 M30 254 h86", color: "#2b213070")
  }

  face = Face { mood: panel.mood, gaze: if is_leaving { 0.2 } else { 1.0 } }

  // Strong feelings get a close-up.
  (y, scale) = if panel.mood is :smitten | :cross { (228.0, 1.25) } else { (216.0, 1.0) }
  brush.at(x, y, scale: scale, () => {
    draw_window(brush, window_light(panel.mood), () => draw_passenger(brush, face, panel.day.prop))
  })
}

table window_light(mood: Mood) -> Str {
  :smitten          => "#ffd3dc"
  :cross            => "#cdbfd6"
  :startled         => "#ffffff"
  :puzzled          => "#dcebf2"
  :calm or :pleased => "#fff3cf"
}

fn draw_seller(brush: Brush, hers: Mood) {
  brush.at(346, 322, () => draw_player(brush, Face { mood: echo_of(hers), gaze: -1.0 }))
  brush.at(360, 416, scale: 0.9, () => draw_basket(brush, :mangoes))
}

pub fn draw_card(brush: Brush, card: Card) {
  // It letters the whole card, with any postscript.
  claim Block.draw.calls.size == 1
  claim before Block.draw(block) { block.words() == lettered(card.text(), color: pen_blue) }

  typeface = Typeface { style: "italic 600", family: book_font, size: 21 }
  block = fit(brush, lettered(card.text(), color: pen_blue), typeface, 350, 84)
  (width, height) = (block.width() + 24.0, block.height() + 14.0)
  brush.at(14.0 + width / 2.0, 136.0 - height / 2.0, angle: -0.015, () => {
    brush.box(-width / 2.0, -height / 2.0, width, height, paper)
    block.draw(brush, 0, 0)
  })
}
