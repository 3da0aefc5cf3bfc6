// How the page puts the rules' answers into words.
import ../rules/reading { Effect, Tone }

pub fn plain(number: Int) -> Text {
  if number < 0 { "−{-number}" } else { "{number}" }
}

pub fn signed(warmth: Int) -> Text {
  if warmth > 0 { "+{warmth}" } else { plain(warmth) }
}

pub fn seconds(milliseconds: Int) -> Text { (F64(milliseconds) / 1000.0).to_fixed(1) }

pub fn a_tone(tone: Tone) -> Text {
  if tone == :offer { "an offer" } else { "a {tone.label}" }
}

pub fn verdict(tone: Tone, effect: Effect) -> Text {
  match effect {
    :wished_for => "{a_tone(tone)}, just as she hoped"
    :cushioned => "a confession, softened by a compliment"
    :blunt => "a confession, with no compliment first"
    :welcome | :hurtful | :baffling => a_tone(tone)
  }
}

expect [3, 0, -2].map(signed) == ["+3", "0", "−2"]
expect seconds(5882) == "5.9"
