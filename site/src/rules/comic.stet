// What goes in each panel of the strip.
import ../story/day { Day }
import ../story/story { days }
import ./diary { Diary, phrases_on }
import ./punctuation { punctuated, written_out }
import ./reading { Phrasebook }
import ./reply { Card, Mood, mood_of, reply_to }
import ./speech { Passing }

pub data Panel {
  key number: Int,
  day: Day,
  // Her answer to the panel before.
  card: Card?,
  balloon: Text,
  mood: Mood,
  // What she missed that day, which is printed outside the frame.
  gutter: Text,
  // She heard the end of the clause the next morning.
  was_finished: Bool,
}

pub const finished_mark = "finished next day"

pub fn panels(diary: Diary) -> List<Panel> {
  // Each passing has its panel, and only the gutter can know of the unheard words.
  claim result.size == diary.passings.size
  claim every at, panel in result {
    heard = diary.morning(at).phrases.read(diary.passings[at].heard)
    panel.number == at + 1
      and panel.day == days[at]
      and panel.card == diary.card(at)
      and panel.balloon == written_out(heard)
      and panel.mood == mood_of(heard)
  }

  // The gutter is marked exactly when the next day finished its clause.
  claim every at, panel in result {
    panel.was_finished
      == (at + 1 < result.size
        and any remark in diary.reading(at + 1).remarks { remark.is_fifth_choice() })
  }

  readings = diary.readings()
  List.filled_by(diary.passings.size, at => Panel {
    number: at + 1,
    day: days[at],
    card: if at > 0 { reply_to(readings[at - 1]) } else { none },
    balloon: written_out(readings[at]),
    mood: mood_of(readings[at]),
    gutter: remainder(phrases_on(at, readings), diary.passings[at]),
    was_finished: at + 1 < readings.size
      and readings[at + 1].remarks.any(remark => remark.is_fifth_choice()),
  })
}

// The unheard words after any that are skipped, with the commas that they had in the whole
// sentence.
pub fn remainder(book: Phrasebook, passing: Passing, skipped: Int = 0) -> Text {
  punctuated(book.read(passing.heard + passing.unheard))[passing.heard.size + skipped..].join(" ")
}

// The panel in words, for someone who can't see it.
pub fn Panel.description(self) -> Text {
  var parts: List<Text> = ["Day {@number}: {@day.title}."]
  if @card is some(card) { parts.push("Her card: {card.text()}") }
  parts.push("You: {@balloon}")
  parts.push("She looks {@mood.name}.")
  if not @gutter.is_empty() { parts.push("Unheard: {@gutter}") }
  if @was_finished { parts.push("({finished_mark})") }
  parts.join(" ")
}
