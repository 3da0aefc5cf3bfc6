// Everyone is drawn from the chest up, with the origin in the middle of their face.
import ../rules/earshot { Vendor }
import ../rules/reply { Mood }
import ../story/day { Prop }
import ./brush { Brush, ink, paper }
import ./props { draw_prop }

// `gaze` runs from -1, for left, to 1. `mouth` is how far open it is for speech, from 0 to 1.
pub data Face { mood: Mood = :calm, gaze: F64 = 0.0, mouth: F64 = 0.0, is_blinking: Bool = false }

pub const passenger_skin = "#eebd93"
const hat_yellow = "#ffd83d"

pub fn draw_passenger(brush: Brush, face: Face, prop: Prop) {
  brush.shape("M-33 -8 q-8 30 -2 42 h70 q6 -12 -2 -42z", ink)
  draw_body(brush, "#3d8f9c", passenger_skin)
  brush.shape("M0 42 l-16 -9 l-5 14 l13 6z M0 42 l16 -9 l5 14 l-13 6z", paper)
  draw_head(brush, if face.mood == :cross { "#ee9577" } else { passenger_skin }, face)

  // Her hat has feelings of its own.
  (lift, tilt) = match face.mood {
    :startled => (-15.0, -0.22)
    :puzzled => (0.0, 0.12)
    :cross => (2.0, 0.0)
    else => (0.0, -0.07)
  }

  brush.at(0, lift - 24.0, angle: tilt, () => {
    brush.oval(0, -2, 58, 9, hat_yellow)
    brush.shape("M-28 -4 q0 -28 28 -28 q28 0 28 28 q-28 7 -56 0z", hat_yellow)
    brush.shape("M-28 -4 l1 -8 q27 7 54 0 l1 8 q-28 7 -56 0z", "#d9534a")
    brush.oval(21, -13, 7, 7, paper)
    brush.dot(21, -13, 2.5, "#e0a23c")
  })

  brush.at(0, 62, () => draw_prop(brush, prop))
  draw_feeling(brush, face.mood)
}

fn draw_feeling(brush: Brush, mood: Mood) {
  brush.at(58, 8, () => {
    match mood {
      :smitten =>
        brush.shape("M0 12 q-16 -11 -13 -19 q5 -9 13 0 q8 -9 13 0 q3 8 -13 19z", "#f0557a")
      :puzzled => brush.line(
        "M-7 -9 q1 -8 8 -8 q11 2 4 12 q-5 4 -5 9 M0 12 v0.5",
        color: "#4f6fba",
        width: 4.5,
      )
      :startled => brush.line("M2 -17 l-2 20 M-1 12 v0.5", color: "#d9534a", width: 5)
      :cross => brush.line(
        "M-10 -4 q6 0 6 -7 M4 -11 q0 7 7 7 M11 4 q-7 0 -7 7 M-4 11 q0 -7 -6 -7",
        color: "#d9534a",
        width: 3.5,
      )
      :calm | :pleased => return
    }
  })
}

// The player feels whatever she does, except that her anger comes as a shock.
pub fn echo_of(hers: Mood) -> Mood {
  if hers == :cross { :startled } else { hers }
}

pub fn draw_player(brush: Brush, face: Face) {
  draw_body(brush, "#f08a3c", "#d9a06f")
  brush.shape("M-22 48 h44 l5 62 h-54z", paper)
  brush.line("M-20 48 l4 -13 M20 48 l-4 -13")
  draw_head(brush, "#d9a06f", face)
  brush.shape(
    "M-30 -6 q-8 -28 14 -30 l-1 -9 l12 7 l7 -10 l4 10 q30 0 24 32 q-6 -14 -14 -16 q-18 8 -34 1 q-8 4 -12 15z",
    ink,
  )
}

pub fn draw_vendor(brush: Brush, vendor: Vendor, face: Face) {
  match vendor {
    :fishmonger => {
      draw_body(brush, "#5f86b5", "#c98e62")
      draw_head(brush, "#c98e62", face)
      brush.shape("M-28 -14 q28 -10 56 0 l-3 -9 q-25 -10 -50 0z", paper)
      brush.at(
        5.0 * face.gaze,
        0,
        () => brush.flat("M0 6 q-12 -2 -19 9 q12 2 19 -4 q7 6 19 4 q-7 -11 -19 -9z", ink),
      )
    }
    :durian_seller => {
      draw_body(brush, "#a8609a", "#e0ac80")
      draw_head(brush, "#e0ac80", face)
      brush.shape("M-54 -14 l30 -32 h48 l30 32 q-54 -10 -108 0z", "#e3c584")
      brush.line("M-27 -18 l15 -28 M0 -19 v-27 M27 -18 l-15 -28", color: "#a88a4c", width: 1.5)
    }
    :ice_boy => {
      draw_body(brush, "#6fb57a", "#dba577")
      draw_head(brush, "#dba577", face)
      brush.shape("M-29 -15 q2 -24 29 -24 q27 0 29 20 l20 2 l-2 6z", "#d9534a")
    }
  }
}

// The people at the other windows, who get the ends of the sentences.
pub fn draw_stranger(brush: Brush, seat: Int, face: Face) {
  (shirt, skin) = [("#e8872e", "#d9a06f"), ("#8b93a8", "#eebd93"), ("#c76a7c", "#c98e62")][seat % 3]
  draw_body(brush, shirt, skin)
  if seat % 3 == 2 { brush.oval(0, -36, 13, 11, "#d8d4d6") }
  draw_head(brush, skin, face)
  match seat % 3 {
    0 => brush.line("M-16 35 L30 90", color: "#b65f16")
    1 => brush.shape("M-38 -17 h76 l-12 -6 q0 -22 -26 -22 q-26 0 -26 22z", "#5a4a5c")
    else =>
      brush.shape("M-29 -4 q-2 -28 29 -28 q31 0 29 28 q-12 -14 -29 -20 q-17 6 -29 20z", "#d8d4d6")
  }
}

fn draw_body(brush: Brush, shirt: Str, skin: Str) {
  brush.shape("M-50 125 q-4 -88 34 -92 h32 q38 4 34 92z", shirt)
  brush.shape("M-9 24 v11 q9 12 18 0 v-11z", skin)
}

fn draw_head(brush: Brush, skin: Str, face: Face) {
  brush.oval(0, 0, 29, 31, skin)
  brush.at(5.0 * face.gaze, 0, () => {
    blush = if face.mood == :smitten { "#f0557ab0" } else { "#f0557a30" }
    for x in [-16.0, 16.0] { brush.dot(x, 10, 5.5, blush) }
    draw_eyes(brush, face)
    draw_mouth(brush, face)
  })
}

fn draw_eyes(brush: Brush, face: Face) {
  brush.line(brows(face.mood), width: 2)
  if face.mood == :smitten { return brush.line("M-15 1 q5 -7 10 0 M5 1 q5 -7 10 0") }
  if face.is_blinking { return brush.line("M-14 0 h8 M6 0 h8") }
  for x in [-10.0, 10.0] {
    if face.mood == :startled { brush.oval(x, -1, 7, 8, paper) }
    brush.dot(x + face.gaze, -1, if face.mood == :startled { 2.0 } else { 3.2 })
  }
}

table brows(mood: Mood) -> Str {
  :cross    => "M-17 -11 l12 6 M17 -11 l-12 6"
  :puzzled  => "M-15 -7 l9 1 M5 -11 q6 -6 11 0"
  :startled => "M-16 -14 q5 -5 10 -2 M16 -14 q-5 -5 -10 -2"
  else      => "M-15 -9 q5 -3 9 -1 M15 -9 q-5 -3 -9 -1"
}

fn draw_mouth(brush: Brush, face: Face) {
  if face.mouth > 0.0 {
    return brush.oval(0, 17, 7, 2.0 + 6.0 * face.mouth, "#8c2f3a")
  }

  match face.mood {
    :calm => brush.line("M-6 15 q6 4 12 0")
    :pleased | :smitten => brush.shape("M-9 12 q9 3 18 0 q-2 11 -9 11 q-7 0 -9 -11z", paper)
    :puzzled => brush.line("M-7 18 q4 -4 7 -1 q3 2 7 -2")
    :startled => brush.oval(0, 18, 4, 6, "#8c2f3a")
    :cross => brush.line("M-8 20 q8 -8 16 0")
  }
}
