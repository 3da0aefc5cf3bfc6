// The stall on the thirty-first morning. The origin is the player's face.
import ../rules/diary { Bond }
import ../rules/reply { Mood }
import ./brush { Brush }
import ./people { Face, draw_passenger, draw_player }
import ./props { draw_prop, draw_scarf }

table final_mood(bond: Bond) -> Mood {
  :strangers => :puzzled
  :nodding   => :calm
  :friends   => :pleased
  :dear      => :smitten
}

pub fn draw_finale(brush: Brush, bond: Bond) {
  if bond == :dear {
    brush.at(-112, 2, () => draw_passenger(brush, Face { mood: :smitten, gaze: 1.0 }, :nothing))
  }

  draw_player(brush, Face { mood: final_mood(bond), gaze: -1.0 })
  if bond is :friends | :dear { draw_scarf(brush) }
  if bond != :strangers { brush.at(120, 48, () => draw_prop(brush, :fern)) }
}
