// What the passenger has with her. The origin is in front of her chest.
import ../story/day { Prop }
import ./brush { Brush, paper }
import ./people { passenger_skin }
import ./produce { draw_one }

const wool = "#d9433f"

pub fn draw_prop(brush: Brush, prop: Prop) {
  match prop {
    :nothing => return
    :book => {
      brush.shape("M0 -8 l-32 -10 v36 l32 8 l32 -8 v-36z", "#4d8a4a")
      brush.line("M0 -8 v34 M9 0 l16 -5 M9 7 l12 -4", color: "#ffd83d", width: 2)
      hold(brush, [-33.0, 33.0])
    }
    :newspaper => {
      brush.shape("M0 -18 l-42 -8 v50 l42 4 l42 -4 v-50z", paper)
      brush.line("M0 -18 v44 M-34 -14 l26 5 M-34 -5 l26 4 M-34 4 l26 3", width: 1.5)
      brush.flat(
        "M10 -12 h8 v8 h-8z M26 -12 h8 v8 h-8z M18 -4 h8 v8 h-8z M10 4 h8 v8 h-8z",
        "#5a4a5c",
      )
      hold(brush, [-43.0, 43.0])
    }
    :cup => {
      brush.shape("M-62 -18 h28 l-4 30 h-20z", paper)
      brush.line(
        "M-53 -25 q-6 -6 0 -11 q5 -5 0 -10 M-43 -25 q-6 -6 0 -11",
        color: "#7a8a5a",
        width: 2,
      )
      hold(brush, [-35.0])
    }
    :mango => {
      brush.at(-24, -14, scale: 1.5, angle: -0.8, () => draw_one(brush, :mangoes))
      hold(brush, [-30.0])
    }
    :fern => draw_fern(brush)
    :knitting => {
      brush.shape("M-16 -6 h32 l4 50 h-36z", wool)
      brush.line("M-34 4 L22 -22 M34 4 L-22 -22", color: "#e3c584", width: 3.5)
      hold(brush, [-28.0, 28.0])
    }
    :fan => {
      brush.shape("M-34 4 l-36 -30 q30 -34 60 -4z", "#f29ab0")
      brush.line("M-34 4 l-20 -42 M-34 4 l-3 -46 M-34 4 l12 -42", width: 1.2)
      hold(brush, [-33.0])
    }
    :cake => {
      brush.box(-32, -12, 64, 32, "#f29ab0", radius: 6)
      brush.shape(
        "M-32 -6 q0 -8 8 -8 h48 q8 0 8 8 q-8 10 -16 0 q-8 10 -16 0 q-8 10 -16 0 q-8 10 -16 0z",
        paper,
      )
      brush.oval(-14, -18, 5, 5, wool)
    }
    :camera => {
      brush.box(-28, -18, 56, 34, "#5a4a5c", radius: 6)
      brush.oval(0, -1, 12, 12, "#a9d8ea")
      hold(brush, [-30.0, 30.0])
    }
    :flowers => draw_flowers(brush)
    :handkerchief => {
      brush.dot(2, -55, 6, "#e2483d")
      brush.shape("M-28 -4 l-20 -20 l14 -2 l4 -14 l10 10 l14 -2z", paper)
      hold(brush, [-28.0])
    }
    :lantern => {
      brush.dot(-50, -26, 30, "#ffd66b66")
      brush.shape("M-70 -26 q4 -20 24 -18 l10 8 l10 -8 v30 l-10 -6 q-24 22 -34 -6z", "#ff8a4a")
      brush.dot(-59, -30, 2.5)
      hold(brush, [-42.0])
    }
    :goat => brush.at(-54, -26, () => draw_goat(brush))
    :ticket => {
      brush.at(-24, -10, angle: -0.25, () => {
        brush.box(-20, -12, 40, 24, "#f7c9a0")
        brush.line("M-13 -4 h16 M-13 4 h10 M10 -11 v22", width: 1.5)
      })

      hold(brush, [-38.0])
    }
    :suitcase => {
      brush.line("M-10 -12 v-8 h20 v8", width: 4)
      brush.box(-44, -12, 88, 44, "#a86a3c", radius: 6)
      brush.line("M-26 -11 v42 M26 -11 v42", color: "#e3c584", width: 5)
    }
    :scarf => brush.at(0, -62, () => draw_scarf(brush))
  }
}

// This goes round the neck of someone whose face is at the origin.
pub fn draw_scarf(brush: Brush) {
  brush.shape("M10 44 h20 l4 56 h-22z", wool)
  brush.shape("M-30 28 q30 12 60 0 q6 10 2 20 q-32 14 -64 0 q-4 -10 2 -20z", wool)
  brush.line("M-18 35 v14 M-4 37 v14 M10 37 v14 M14 66 h16 M14 80 h17", color: "#f5a39a", width: 2)
}

fn hold(brush: Brush, hands: [F64]) {
  for x in hands { brush.oval(x, 2, 7, 8, passenger_skin) }
}

fn draw_fern(brush: Brush) {
  for angle in [-0.9, 0.8, -0.45, 0.35, -0.05] {
    brush.at(
      -50,
      -6,
      angle: angle,
      () => brush.shape("M0 0 q-14 -26 0 -52 q14 26 0 52z", "#5fae5a"),
    )
  }

  brush.shape("M-67 -8 h34 l-5 28 h-24z", "#c9704a")
}

fn draw_flowers(brush: Brush) {
  brush.shape("M-36 14 l-24 -36 h40z", paper)
  for (x, y, color) in [
    (-54.0, -28.0, "#f29ab0"), (-27.0, -29.0, "#b79ad6"), (-41.0, -38.0, "#ffffff"),
  ] {
    brush.oval(x, y, 10, 10, color)
    brush.dot(x, y, 3.5, "#e0a23c")
  }

  hold(brush, [-35.0])
}

fn draw_goat(brush: Brush) {
  brush.shape("M-16 10 h32 l6 50 h-44z", paper)
  brush.shape("M-10 -18 l-8 -20 l14 16z M10 -18 l8 -20 l-14 16z", "#c08f5f")
  brush.shape(
    "M-14 -14 q-18 0 -16 12 l16 -4z M14 -14 q18 0 16 12 l-16 -4z M-6 20 l6 20 l6 -20z",
    "#e3dccf",
  )
  brush.shape("M-16 -12 q16 -18 32 0 l-6 32 q-10 8 -20 0z", paper)
  brush.line("M-11 -4 h5 M6 -4 h5 M-3 13 l3 3 l3 -3")
}
