// What the market sells.
import ./brush { Brush }

pub table Produce | color: Str | across: F64 | down: F64 {
  mangoes         | "#ffb627"  | 13.0        | 9.5
  limes           | "#8fc24c"  | 10.0        | 10.0
  chillies        | "#e2483d"  | 13.0        | 7.0
  eggs            | "#f7ead2"  | 10.5        | 9.0
  aubergines      | "#8a5aa8"  | 13.0        | 8.0
  mackerel        | "#a9c4d4"  | 16.0        | 7.0
  durians         | "#a6b24a"  | 14.0        | 14.0
  ice             | "#d8f1fa"  | 12.0        | 11.0
}

// A pyramid, which stands on the origin.
pub fn draw_heap(brush: Brush, produce: Produce) {
  for row in reverse 0..3 {
    for i in 0..4 - row {
      x = (F64(i) - F64(3 - row) / 2.0) * 21.0
      brush.at(x, -6.0 - F64(row) * 13.0, angle: -0.4, () => draw_one(brush, produce))
    }
  }
}

pub fn draw_one(brush: Brush, produce: Produce) {
  if produce == :ice { return brush.box(-11, -10, 22, 20, produce.color, radius: 4) }
  if produce == :mackerel { brush.shape("M12 0 l11 -7 v14z", produce.color) }
  brush.oval(0, 0, produce.across, produce.down, produce.color)
  match produce {
    :mackerel => brush.dot(-9, -1, 1.6)
    :durians =>
      brush.line("M-8 -2 l2 -4 l2 4 M2 -4 l2 -4 l2 4 M-3 7 l2 -4 l2 4 M5 5 l2 -4 l2 4", width: 1.2)
    else => brush.dot(-3, -3, 2.5, "#ffffff70")
  }
}

pub fn draw_basket(brush: Brush, produce: Produce) {
  draw_heap(brush, produce)
  brush.shape("M-50 -4 h100 l-10 34 h-80z", "#d9a866")
  brush.line(
    "M-46 7 h92 M-43 18 h86 M-25 -4 l3 34 M0 -4 v34 M25 -4 l-3 34",
    color: "#9c7140",
    width: 1.5,
  )
}
