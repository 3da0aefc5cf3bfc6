// How the page puts the rules' answers into words.
import ../rules/reading { Remark, Tone }
import ../rules/scoring { Effect }

pub fn plain(number: Int) -> Text {
  if number < 0 { "−{-number}" } else { "{number}" }
}

pub fn signed(worth: Int) -> Text {
  if worth > 0 { "+{worth}" } else { plain(worth) }
}

pub fn seconds(milliseconds: Int) -> Text { (F64(milliseconds) / 1000.0).to_fixed(1) }

pub fn a_tone(tone: Tone) -> Text {
  if tone == :offer { "an offer" } else { "a {tone.label}" }
}

pub fn verdict(remark: Remark, effect: Effect) -> Text {
  tone = remark.tone
  taken_as: Text = match effect {
    :wished_for if remark.is_fifth_choice() => "{a_tone(tone)}, just as she hoped yesterday"
    :wished_for => "{a_tone(tone)}, just as she hoped"
    :cushioned => "a confession, softened by a compliment"
    :blunt => "a confession, with no compliment first"
    :welcome | :hurtful | :baffling => a_tone(tone)
  }

  if remark.mends() { "{taken_as}, and the slight is mended" } else { taken_as }
}

expect [3, 0, -2].map(signed) == ["+3", "0", "−2"]
expect seconds(5882) == "5.9"
