// The near side of the track, where the player and the neighbors trade.
import ../rules/earshot { Vendor }
import ./brush { Brush }
import ./layout { stall_x }
import ./people { Face, draw_vendor }
import ./produce { Produce, draw_basket }

pub table pitch(vendor: Vendor) -> (F64, Produce) {
  :fishmonger    => (470.0, :mackerel)
  :durian_seller => (940.0, :durians)
  :ice_boy       => (1150.0, :ice)
}

pub fn draw_neighbor(brush: Brush, vendor: Vendor, face: Face) {
  brush.at(
    pitch(vendor).0,
    436.0 - 6.0 * face.mouth,
    scale: 0.85,
    () => draw_vendor(brush, vendor, face),
  )
}

pub fn draw_baskets(brush: Brush) {
  for (x, produce) in Vendor.all.map(pitch) {
    brush.at(x + 42.0, 502, () => draw_basket(brush, produce))
  }

  for x in [-68.0, 68.0] {
    brush.at(stall_x + x, 498, () => draw_basket(brush, :mangoes))
  }

  for (x, produce) in [(70.0, Produce.limes), (180.0, :chillies), (290.0, :aubergines)] {
    brush.at(x, 504, () => draw_basket(brush, produce))
  }
}

pub fn draw_signal(brush: Brush, is_green: Bool) {
  brush.box(421, 250, 8, 170, "#d5d9de")
  brush.box(410, 196, 30, 58, "#4a4250", radius: 12)
  brush.oval(425, 212, 9, 9, if is_green { "#5a3a44" } else { "#ff5a4a" })
  brush.oval(425, 238, 9, 9, if is_green { "#62e08a" } else { "#38504a" })
}
