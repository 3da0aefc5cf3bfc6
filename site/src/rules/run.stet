// One passing of the train as it plays out. The window comes within earshot at time 0.
import ./earshot { Conditions, Cry, Whim }
import ./speech { Passing, Span, is_spoken }

// How long the awnings and the train take to get going, and how long the train takes to leave.
pub const lead_in = 2400
pub const lead_out = 1800

// Biting isn't possible at once, so that a double click on the button doesn't cost the whole day.
const earliest_bite = -1000

pub type Run {
  pub readonly conditions: Conditions,
  pub readonly words: List<Text>,
  whim: Whim,
  pub readonly now: Int,
  pub readonly bitten_at: Int?,
}
  // The sentence and the driver's speed are settled from the start. Once she has gone, so is what
  // she heard, which is why the day can be saved at that moment.
  claim every method {
    @words == old @words
      and @earshot() == old @earshot()
      and if old @has_passed() { @has_passed() and @passing() == old @passing() }
  }

pub fn Run.new(conditions: Conditions, words: [Text], whim: Whim) -> Run {
  claim result.words == words and result.conditions == conditions and result.bitten_at is none
  claim result.earshot() == conditions.earshot(whim) and result.now < 0

  Run { conditions, words, whim, now: -lead_in, bitten_at: none }
}

pub fn Run.advance(edit self, milliseconds: u16) { @now += milliseconds }

pub fn Run.earshot(self) -> Int { @conditions.earshot(@whim) }

pub fn Run.has_passed(self) -> Bool { @now >= @earshot() }

pub fn Run.is_over(self) -> Bool { @now >= @earshot() + lead_out }

pub fn Run.can_bite(self) -> Bool { @bitten_at is none and earliest_bite <= @now < @earshot() }

pub fn Run.bite(edit self) {
  // Nothing that she has heard can be taken back.
  claim @heard_so_far().size == old @heard_so_far().size

  // Nor can a word that the player has been shown to begin.
  claim @begun() == old @begun()

  // The first bite counts from the moment that it's made, and any other does nothing.
  claim if old @can_bite() { @bitten_at == @now } else { identical(self, old self) }

  // It's never refused while she can hear, and never replaced.
  claim if old @bitten_at is none and 0 <= @now < @earshot() { @bitten_at == @now }
  claim if old @bitten_at is not none { @bitten_at == old @bitten_at }

  if @can_bite() { @bitten_at = @now }
}

pub fn Run.passing(self) -> Passing {
  // She receives exactly the words that were spoken within earshot, in order.
  claim result.heard + result.unheard == @words
  claim every i, span in @conditions.schedule(@words) {
    (i < result.heard.size)
      == (span.to <= @earshot() and (@bitten_at is none or span.from < (@bitten_at else 0)))
  }

  @conditions.deliver(@words, @whim, @bitten_at)
}

pub fn Run.heard_so_far(self) -> List<Text> {
  // What the page shows her hearing is what goes in the diary.
  claim if @has_passed() { result == @passing().heard }

  // Until then, she has heard just those of its words that have ended.
  claim result.size <= @passing().heard.size and result == @words[..result.size]
  claim every i, span in @conditions.schedule(@words) {
    (i < result.size) == (i < @passing().heard.size and span.to <= @now)
  }

  speech.deliver(@words, @conditions.cry?.span, min(@now, @earshot()), @bitten_at).heard
}

// The words that have been begun, whether or not anyone is there to hear them. They're the ones
// that a bite at this moment would leave to be finished.
pub fn Run.begun(self) -> List<Span> {
  moment = min(@now, @bitten_at else @now)
  @conditions.schedule(@words).filter(span => is_spoken(span, moment))
}

pub fn Run.is_speaking(self) -> Bool { @begun().any(span => @now < span.to) }

pub fn Run.cry(self) -> Cry? {
  cry = try @conditions.cry
  if cry.span.from <= @now < cry.span.to { cry } else { none }
}
