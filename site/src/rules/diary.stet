// The record of a friendship. It keeps the unheard words for the player's sake, and the proofs here
// show that they never reach the passenger. Days are counted from 0.
import json { Json }
import ../story/story { day_count, days }
import ./reading { Reading }
import ./reply { Card, Mood, mood_of, reply_to }
import ./speech { Passing }

pub type Diary { pub readonly passings: List<Passing> }
  claim @passings.size <= day_count

pub Diary is Json

pub fn Diary.new() -> Diary { Diary { passings: [] } }

pub fn Diary.is_full(self) -> Bool { @passings.size == day_count }

// A day can be lived only once and only in its turn, even with the page open in two tabs.
pub fn Diary.record(edit self, day: Int, passing: Passing) -> Bool {
  claim result == (day == old @passings.size and day < 30)
  claim if result { @passings == old @passings + [passing] } else { identical(self, old self) }

  if day != @passings.size or @is_full() { return false }
  @passings.push(passing)
  true
}

pub fn Diary.reading(self, day: Int) -> Reading {
  require 0 <= day < @passings.size

  days[day].phrases.read(@passings[day].heard)
}

pub fn Diary.mood(self, day: Int) -> Mood {
  require 0 <= day < @passings.size
  claim never panics
  claim terminates
  claim result == mood_of(days[day].phrases.read(@passings[day].heard))

  mood_of(@reading(day))
}

// The card that she holds up on a morning answers the morning before, so the first day has none.
pub fn Diary.card(self, day: Int) -> Card? {
  claim never panics
  claim terminates
  claim if 1 <= day <= @passings.size {
    result == reply_to(days[day - 1].phrases.read(@passings[day - 1].heard))
  } else {
    result is none
  }

  if 1 <= day <= @passings.size { reply_to(@reading(day - 1)) } else { none }
}

pub fn Diary.closeness(self) -> Int {
  claim never panics
  claim terminates
  claim result == range_list(0, @passings.size).sum(day => @reading(day).warmth())

  total_warmth(@passings.map(passing => passing.heard))
}

fn total_warmth(heard: [List<Text>]) -> Int {
  claim result == range_list(0, heard.size).sum(day => days[day].phrases.read(heard[day]).warmth())

  var total = 0
  for day, words in heard { total += days[day].phrases.read(words).warmth() }
  total
}

// If she heard the same on a day, then her face and her reply are the same, whatever went unheard.
pub proof fn reply_ignores_the_unheard(one: Diary, other: Diary, day: Int) {
  require 0 <= day < min(one.passings.size, other.passings.size)
  require one.passings[day].heard == other.passings[day].heard
  claim one.card(day + 1) == other.card(day + 1)
  claim one.mood(day) == other.mood(day)
}

// The same goes for the whole friendship, and so for how it ends.
pub proof fn friendship_ignores_the_unheard(one: Diary, other: Diary) {
  require one.passings.size == other.passings.size
  require every day, passing in one.passings { passing.heard == other.passings[day].heard }
  claim one.closeness() == other.closeness()
  claim one.bond() == other.bond()
}

// Each bond begins at this much closeness.
pub table Bond | least: Int | label: Str {
  strangers    | 0          | "Strangers"
  nodding      | 25         | "On nodding terms"
  friends      | 60         | "Window friends"
  dear         | 100        | "Worth missing a stop for"
}

pub fn Diary.bond(self) -> Bond {
  // Every diary has an ending, and they change at 25, 60 and 100.
  claim never panics
  claim terminates
  claim match result {
    :strangers => @closeness() < 25
    :nodding => 25 <= @closeness() < 60
    :friends => 60 <= @closeness() < 100
    :dear => 100 <= @closeness()
  }

  bond_at(@closeness())
}

fn bond_at(closeness: Int) -> Bond {
  Bond.all.last_where(bond => bond.least <= closeness) else :strangers
}
