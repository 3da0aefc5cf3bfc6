// The record of a friendship. It keeps the unheard words for the player's sake, and the proofs here
// show that they never reach the passenger. Days are counted from 0.
import json { Json }
import ../story/day { Day }
import ../story/story { day_count, days }
import ./reading { Phrase, Phrasebook, Reading, as_i_was_saying, is_taken_as }
import ./reply { Card, Mood, mood_of, reply_to }
import ./fifth_choice { can_be_finished, finishes, missed_words, possible_fifth_choices }
import ./scoring { worth_of_day, worth_of_remark }
import ./speech { Passing }
import ./word_lists { begins_with, opens }

pub type Diary { pub readonly passings: List<Passing> }
  claim @passings.size <= day_count

pub Diary is Json

pub fn Diary.new() -> Diary { Diary { passings: [] } }

pub fn Diary.is_full(self) -> Bool { @passings.size == day_count }

// A day can be lived only once and only in its turn, even with the page open in two tabs.
pub fn Diary.record(edit self, day: Int, passing: Passing) -> Bool {
  claim result == (day == old @passings.size and day < 30)
  claim if result { @passings == old @passings + [passing] } else { identical(self, old self) }

  if day != @passings.size or @is_full() { return false }
  @passings.push(passing)
  true
}

// What she can understand on a day: its own phrases, and the possible fifth choices.
pub fn phrases_on(day: Int, readings: [Reading]) -> Phrasebook {
  require 0 <= day < day_count

  // She can still tell the clauses apart, so `finished_clauses_are_recognized` holds of five.
  claim result.is_unambiguous()

  var book = days[day].phrases
  if 1 <= day <= readings.size {
    choices = possible_fifth_choices(days[day - 1].phrases, readings[day - 1])
    prove days[day - 1].phrases.is_unambiguous()
    prove book.is_unambiguous() and book.is_all_new()

    // The first word tells the day's own clauses from yesterday's.
    prove every choice in choices {
      every own in book.clauses {
        choice.words[0] != own.words[0]
          and not opens(choice.words, own.words)
          and not opens(own.words, choice.words)
      }
    }

    book.clauses.append(choices)
  }

  book
}

// What she made of each day. Each reading leads into the next, so they're worked out together.
pub fn Diary.readings(self) -> List<Reading> {
  read_in_turn(@passings.map(passing => passing.heard))
}

fn read_in_turn(heard: [List<Text>]) -> List<Reading> {
  require heard.size <= day_count
  claim result.size == heard.size
  claim every day, reading in result { reading == phrases_on(day, result).read(heard[day]) }

  var readings = List<Reading>()
  for day, words in heard { readings.push(phrases_on(day, readings).read(words)) }
  readings
}

pub fn Diary.reading(self, day: Int) -> Reading {
  require 0 <= day < @passings.size
  claim result == @morning(day).phrases.read(@passings[day].heard)

  @readings()[day]
}

// A day of the story, with all that she can understand on it after the days before.
pub fn Diary.morning(self, day: Int) -> Day {
  require 0 <= day < day_count

  Day { ..days[day], phrases: phrases_on(day, @readings()) }
}

// Of the possible fifth choices, the desk has the one that finishes what the player meant.
pub fn Diary.fifth_choice(self, day: Int) -> Phrase? {
  // She's ready for it, and it has only words that she missed yesterday.
  claim if result is some(choice) {
    1 <= day < 30
      and day <= @passings.size
      and @morning(day).phrases.clauses.has(choice)
      and any clause in days[day - 1].phrases.clauses {
        @was_cut_off(day - 1, clause) and finishes(choice, clause, @reading(day - 1))
      }
  }

  claim if 1 <= day < 30 and day <= @passings.size {
    every clause in days[day - 1].phrases.clauses {
      if @was_cut_off(day - 1, clause) { result is not none }
    }
  }

  if not 1 <= day <= @passings.size or day == day_count { return none }
  meant = as_i_was_saying + @passings[day - 1].unheard
  possible_fifth_choices(days[day - 1].phrases, @reading(day - 1))
    .first_where(choice => begins_with(meant, choice.words))
}

pub fn Diary.mood(self, day: Int) -> Mood {
  require 0 <= day < @passings.size
  claim never panics
  claim terminates
  claim result == mood_of(@morning(day).phrases.read(@passings[day].heard))

  mood_of(@reading(day))
}

// The card that she holds up on a morning answers the morning before, so the first day has none.
pub fn Diary.card(self, day: Int) -> Card? {
  claim never panics
  claim terminates
  claim if 1 <= day <= @passings.size {
    result == reply_to(@morning(day - 1).phrases.read(@passings[day - 1].heard))
  } else {
    result is none
  }

  if 1 <= day <= @passings.size { reply_to(@reading(day - 1)) } else { none }
}

pub fn Diary.closeness(self) -> Int {
  claim never panics
  claim terminates
  claim result == range_list(0, @passings.size).sum(day => worth_of_day(@reading(day)))

  @readings().sum(reading => worth_of_day(reading))
}

// She was left with a beginning of the clause that can be finished, and missed the rest of it.
spec fn Diary.was_cut_off(self, day: Int, clause: Phrase) -> Bool {
  require 0 <= day < @passings.size

  last = @reading(day).remarks.last() else return false
  can_be_finished(clause, @reading(day))
    and opens(clause.words[last.words.size..], @passings[day].unheard)
}

// A missed word that went into the next day's sentence belongs to that day, heard or not.
pub fn Diary.words_never_heard(self) -> Int {
  var total = 0
  for day, passing in @passings {
    total += passing.unheard.size
    choice = @fifth_choice(day) else continue
    meant = @morning(day).phrases.read(passing.heard + passing.unheard)
    if meant.remarks.any(remark => remark.is_fifth_choice()) { total -= missed_words(choice).size }
  }

  total
}

// She takes words for the end of a clause only if they're all that she lacked of one of yesterday's
// own four, so there's no third try. Its beginning had earned nothing, and it's finished only once.
pub proof fn fifth_choices_count_once(diary: Diary, day: Int, at: Int) {
  require 0 <= day < diary.passings.size and 0 <= at < diary.reading(day).remarks.size
  require diary.reading(day).remarks[at].is_fifth_choice()
  claim day > 0
  claim if day > 0 {
    yesterday = diary.reading(day - 1)
    any clause in days[day - 1].phrases.clauses {
      can_be_finished(clause, yesterday) and any choice in diary.morning(day).phrases.clauses {
        finishes(choice, clause, yesterday) and is_taken_as(diary.reading(day).remarks[at], choice)
      }
    }
  }

  claim if day > 0 {
    yesterday = diary.reading(day - 1)
    yesterday.wish == days[day - 1].phrases.wish
      and yesterday.remarks.size > 0
      and worth_of_remark(yesterday, yesterday.remarks.size - 1) <= 0
  }

  claim every other, remark in diary.reading(day).remarks {
    other == at or not remark.is_fifth_choice()
  }
}

// If she heard the same up to a day, then its worth, her face and her reply are the same, whatever
// went unheard and whatever was said on later days.
pub proof fn reply_ignores_the_unheard(one: Diary, other: Diary, day: Int) {
  require 0 <= day < min(one.passings.size, other.passings.size)
  require every at in 0..=day { one.passings[at].heard == other.passings[at].heard }
  claim one.reading(day) == other.reading(day)
  claim worth_of_day(one.reading(day)) == worth_of_day(other.reading(day))
  claim one.card(day + 1) == other.card(day + 1)
  claim one.mood(day) == other.mood(day)

  if day > 0 { reply_ignores_the_unheard(one, other, day - 1) }
}

// The same goes for the whole friendship, and so for how it ends.
pub proof fn friendship_ignores_the_unheard(one: Diary, other: Diary) {
  require one.passings.size == other.passings.size
  require every day, passing in one.passings { passing.heard == other.passings[day].heard }
  claim one.closeness() == other.closeness()
  claim one.bond() == other.bond()
}

// Each bond begins at this much closeness.
pub table Bond | least: Int | label: Str {
  strangers    | 0          | "Strangers"
  nodding      | 25         | "On nodding terms"
  friends      | 60         | "Window friends"
  dear         | 100        | "Worth missing a stop for"
}

pub fn Diary.bond(self) -> Bond {
  // Every diary has an ending, and they change at 25, 60 and 100.
  claim never panics
  claim terminates
  claim match result {
    :strangers => @closeness() < 25
    :nodding => 25 <= @closeness() < 60
    :friends => 60 <= @closeness() < 100
    :dear => 100 <= @closeness()
  }

  bond_at(@closeness())
}

fn bond_at(closeness: Int) -> Bond {
  Bond.all.last_where(bond => bond.least <= closeness) else :strangers
}
