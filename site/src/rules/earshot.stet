// How long the window stays within earshot, and what the player can foresee of that.
import ./speech { Passing, Span }

// A speed is in centimeters a second.
pub table Pace | speed: Int | label: Str {
  crawling     | 70         | "Crawling"
  ambling      | 85         | "Ambling"
  brisk        | 105        | "Brisk"
  late         | 125        | "Running late"
}

// A voice carries `reach` centimeters along the track, each way.
pub table Din | reach: Int | label: Str {
  hushed      | 290        | "Hushed"
  chatty      | 250        | "Chatty"
  loud        | 210        | "Loud"
  uproar      | 175        | "In uproar"
}

pub type Vendor = fishmonger | durian_seller | ice_boy

// A vendor shouts over everyone for a while.
pub data Cry { vendor: Vendor, words: Text, span: Span }

// The driver's mood, as a percentage of the day's pace. The player isn't told it beforehand.
pub type Whim = Int where slowest_whim <= it <= fastest_whim
pub const slowest_whim = 82
pub const fastest_whim = 122

pub data Conditions { pace: Pace, din: Din, cry: Cry? = none }

// How many milliseconds the window takes to cross the stretch that a voice can reach.
pub fn Conditions.earshot(self, whim: Whim) -> Int {
  // However bad the day, there are a few seconds, and never more than a few.
  claim 2000 <= result <= 10_500

  2 * @din.reach * 100_000 / (@pace.speed * whim)
}

pub fn Conditions.schedule(self, words: [Text]) -> List<Span> { speech.schedule(words, @cry?.span) }

pub fn Conditions.deliver(self, words: [Text], whim: Whim, bitten_at: Int?) -> Passing {
  speech.deliver(words, @cry?.span, @earshot(whim), bitten_at)
}

pub type Chance = sure | maybe | lost

// The chance that a word which is spoken during `span` gets heard.
pub fn Conditions.chance(self, span: Span) -> Chance {
  if span.to <= @earshot(fastest_whim) { return :sure }
  if span.to <= @earshot(slowest_whim) { :maybe } else { :lost }
}

// The forecast never lies, whatever the driver does.
pub proof fn forecast_is_honest(conditions: Conditions, words: [Text], whim: Whim) {
  claim every i, span in conditions.schedule(words) {
    match conditions.chance(span) {
      :sure => i < conditions.deliver(words, whim, none).heard.size
      :lost => i >= conditions.deliver(words, whim, none).heard.size
      :maybe => i < conditions.deliver(words, slowest_whim, none).heard.size
        and i >= conditions.deliver(words, fastest_whim, none).heard.size
    }
  }
}
