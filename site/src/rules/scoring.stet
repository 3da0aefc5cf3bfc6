// What each remark is worth, and so each day.
import ./reading { Reading, Tone }

// How a remark lands, given those before it.
pub table Effect | worth: Int {
  welcome        | 1
  wished_for     | 3
  cushioned      | 3
  blunt          | -2
  hurtful        | -2
  baffling       | 0
}

// What mending a slight adds to a remark's worth.
pub const mending = 2

pub fn effect_of(reading: Reading, at: Int) -> Effect {
  require 0 <= at < reading.remarks.size
  claim result.worth == worth_unmended(reading, at)

  tone = reading.remarks[at].tone
  earlier = reading.remarks[..at]
  yesterday = reading.remarks[at].yesterday
  is_softened =
    (yesterday?.follows_compliment else false) or earlier.any(remark => remark.tone == :compliment)
  is_wished_for = yesterday?.was_wished_for
    else (tone == reading.wish
      and not earlier.any(remark => remark.tone == tone and not remark.is_fifth_choice()))
  match tone {
    :confession => if is_softened { :cushioned } else { :blunt }
    :slight => :hurtful
    :mix_up | :puzzle => :baffling
    _ if is_wished_for => :wished_for
    else => :welcome
  }
}

pub fn effects_of(reading: Reading) -> List<Effect> {
  List.filled_by(reading.remarks.size, at => effect_of(reading, at))
}

pub fn worth_of_remark(reading: Reading, at: Int) -> Int {
  require 0 <= at < reading.remarks.size
  claim result == worth(reading, at)

  effect_of(reading, at).worth + (if reading.remarks[at].mends() { mending } else { 0 })
}

pub fn worth_of_day(reading: Reading) -> Int {
  // Every reading has a worth, which is that of its remarks added up.
  claim never panics
  claim terminates
  claim result == range_list(0, reading.remarks.size).sum(at => worth(reading, at))
  claim -2 * reading.remarks.size
    <= result
    <= 3 * reading.remarks.size + 2 * reading.remarks.count(remark => remark.mends())

  List.filled_by(reading.remarks.size, at => worth_of_remark(reading, at)).sum()
}

// What a remark is worth, in README.md's words and numbers. This and the spec functions under it
// are what the code above is proved against, so they share nothing with it.
pub spec fn worth(reading: Reading, at: Int) -> Int {
  require 0 <= at < reading.remarks.size

  worth_unmended(reading, at) + (if reading.remarks[at].yesterday?.mends == true { 2 } else { 0 })
}

pub spec fn worth_unmended(reading: Reading, at: Int) -> Int {
  require 0 <= at < reading.remarks.size

  match reading.remarks[at].tone {
    :puzzle | :mix_up => 0
    :slight => -2
    :confession => if comes_after_compliment(reading, at) { 3 } else { -2 }
    :compliment | :question | :joke | :offer => if is_hoped_for(reading, at) { 3 } else { 1 }
  }
}

// Yesterday's compliments count only for a clause that was begun then.
pub spec fn comes_after_compliment(reading: Reading, at: Int) -> Bool {
  require 0 <= at < reading.remarks.size

  has_heard(reading, :compliment, at) or reading.remarks[at].yesterday?.follows_compliment == true
}

// A fifth choice goes by yesterday's wish, and neither grants nor uses up today's.
spec fn is_hoped_for(reading: Reading, at: Int) -> Bool {
  require 0 <= at < reading.remarks.size

  if reading.remarks[at].yesterday is some(yesterday) { return yesterday.was_wished_for }
  reading.remarks[at].tone == reading.wish and every i in 0..at {
    reading.remarks[i].tone != reading.wish or reading.remarks[i].yesterday is not none
  }
}

// Whether one of the first `count` remarks has this tone.
pub spec fn has_heard(reading: Reading, tone: Tone, count: Int) -> Bool {
  require count <= reading.remarks.size

  any i in 0..count { reading.remarks[i].tone == tone }
}
