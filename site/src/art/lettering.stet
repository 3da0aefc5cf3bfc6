// Text in boxes and balloons.
import browser
import math { tau }
import ./brush { Brush, comic_font, ink }

pub data Word { text: Text, color: Text = ink, starts_row: Bool = false }

pub fn lettered(text: Str, color: Str = ink) -> List<Word> {
  claim result.map(word => word.text) == text.words().list().map(word => Text(word))

  text.words().list().map(word => Word { text: word, color, starts_row: word == "P.S." })
}

pub data Row { words: List<Word>, width: F64 }

// Words that have been broken into rows.
pub data Block { rows: List<Row>, font: Text, row_height: F64 }

pub spec fn Block.words(self) -> [Word] { @rows.flat_map(row => row.words) }

pub fn Block.height(self) -> F64 { F64(@rows.size) * @row_height }

pub fn Block.width(self) -> F64 { @rows.map(row => row.width).max() else 0.0 }

// `style` comes before the size in a CSS font, and `family` after it.
pub data Typeface { style: Text, family: Text, size: F64 }

const smallest_size = 9.0

// Breaks the words into rows, at the largest size up to the typeface's own that fits the room.
pub fn fit(brush: Brush, words: [Word], typeface: Typeface, width: F64, height: F64) -> Block {
  // However little room there is, no word is dropped or moved.
  claim result.words() == words

  var size = typeface.size
  loop {
    font = "{typeface.style} {size}px {typeface.family}"
    brush.pen.font = font
    block = Block { rows: wrap(brush, words, width), font, row_height: size * 1.2 }
    if block.height() <= height or size <= smallest_size { return block }
    size -= 1.0
  }
}

fn wrap(brush: Brush, words: [Word], width: F64) -> List<Row> {
  claim result.flat_map(row => row.words) == words

  space = brush.pen.measure_text(" ").width
  var rows = List<Row>()
  for at, word in words {
    invariant rows.flat_map(row => row.words) == words[..at]

    length = brush.pen.measure_text(word.text).width
    if edit rows.last() is some(row)
        and not word.starts_row
        and row.width + space + length <= width {
      row.words.push(word)
      row.width += space + length
    } else {
      rows.push(Row { words: [word], width: length })
    }
  }

  rows
}

// The block is centered on the point.
pub fn Block.draw(self, brush: Brush, x: F64, y: F64) {
  // Every word is written, once and in its turn.
  claim Brush.write.calls.size == @words().size
  claim before Brush.write(_, text) { @words().get(Brush.write.calls.size)?.text == text }

  for i, row in @rows {
    var left = x - row.width / 2.0
    for word in row.words {
      brush.write(
        word.text,
        left,
        y - @height() / 2.0 + (F64(i) + 0.55) * @row_height,
        @font,
        color: word.color,
        align: :left,
      )
      left += brush.pen.measure_text("{word.text} ").width
    }
  }
}

// `tail` is a path that starts and ends inside the balloon. `padding` is above and below the words.
pub fn draw_balloon(brush: Brush, block: Block, x: F64, y: F64, tail: Str, padding: F64 = 10.0) {
  claim Block.draw.calls.size == 1
  claim before Block.draw(drawn) { identical(drawn, block) }

  (width, height) = (max(block.width() + 32.0, 70.0), block.height() + 2.0 * padding)
  brush.line(tail, width: 5)
  brush.box(x - width / 2.0, y - height / 2.0, width, height, "#fff", radius: 20)
  brush.flat(tail, "#fff")
  block.draw(brush, x, y)
}

// A vendor's cry, in a spiky balloon round the origin.
pub fn draw_shout(brush: Brush, words: Str) {
  font = "900 26px {comic_font}"
  brush.pen.font = font
  across = brush.pen.measure_text(words).width / 2.0 + 26.0
  var points = List<Text>()
  for i in 0..28 {
    (angle, spike) = (F64(i) * tau / 28.0, if i % 2 == 0 { 17.0 } else { 0.0 })
    points.push("{(across + spike) * angle.cos()} {(28.0 + spike) * angle.sin()}")
  }

  brush.shape("M{points.join(" L")}z", "#ffe14d")
  brush.write(words, 0, 1, font)
}
