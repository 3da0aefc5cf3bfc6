// Works out where everything on the stage is at one instant, without drawing any of it.
import ../rules/diary { Bond }
import ../rules/earshot { Cry }
import ../rules/punctuation { punctuated }
import ../rules/reading { Reading }
import ../rules/reply { Mood, mood_of }
import ../rules/run { Run, lead_in }
import ../story/day { Day }
import ./brush { faint, ink }
import ./layout { stage_width, stall_x, units_per_centimeter, waiting_x }
import ./lettering { Word }
import ./people { Face, echo_of }

pub data Scene {
  day: Day,
  // This is in seconds, and moves the things that have nothing to do with the game.
  time: F64,
  window_x: F64 = waiting_x,
  folded: F64 = 0.0,
  is_signal_green: Bool = false,
  shows_earshot: Bool = true,
  passenger: Face?,
  player: Face,
  cry: Cry? = none,
  speech: List<Word> = [],
  ending: Bond? = none,
}

pub fn reach_of(day: Day) -> F64 { F64(day.conditions.din.reach) * units_per_centimeter }

// She still wears the face that yesterday gave her.
pub fn waiting_scene(day: Day, mood: Mood, time: F64) -> Scene {
  Scene {
    day,
    time,
    passenger: Face { mood, gaze: 1.0, is_blinking: time.floor_mod(4.3) > 4.15 },
    player: Face { gaze: -1.0, is_blinking: time.floor_mod(3.7) > 3.55 },
  }
}

pub fn final_scene(day: Day, bond: Bond, time: F64) -> Scene {
  Scene { day, time, shows_earshot: false, passenger: none, player: Face {}, ending: bond }
}

pub fn passing_scene(day: Day, run: Run, time: F64) -> Scene {
  // She leaves with the face that goes in the diary.
  claim if run.has_passed() {
    result.passenger?.mood == mood_of(day.phrases.read(run.passing().heard))
  }

  window_x = window_position(run, reach_of(day))
  gaze = ((window_x - stall_x) / 150.0).clamp(-1.0, 1.0)
  mood = listening_mood(day.phrases.read(run.heard_so_far()), run.has_passed())
  folding = F64(run.now + lead_in) / 1300.0
  unfolding = F64(run.now - run.earshot() - 3000) / 1300.0
  Scene {
    day,
    time,
    window_x,
    folded: min(folding, 1.0 - unfolding).clamp(0.0, 1.0),
    is_signal_green: not run.is_over(),
    shows_earshot: not run.is_over(),
    passenger: Face { mood, gaze: -gaze },
    player: Face {
      mood: if run.has_passed() { echo_of(mood) } else { :calm },
      gaze,
      mouth: if run.is_speaking() { chatter(run.now) } else { 0.0 },
    },
    cry: run.cry(),
    speech: speech_of(day, run),
  }
}

// At no moment does her face on the stage depend on a word that she hasn't heard.
pub proof fn face_ignores_the_unheard(day: Day, one: Run, other: Run, time: F64) {
  require one.heard_so_far() == other.heard_so_far() and one.has_passed() == other.has_passed()
  claim passing_scene(day, one, time).passenger?.mood
    == passing_scene(day, other, time).passenger?.mood
}

// A word is faint until she has heard the whole of it, and stays so if she never does.
fn speech_of(day: Day, run: Run) -> List<Word> {
  words = punctuated(day.phrases.read(run.words[..run.begun().size]))
  heard = run.heard_so_far().size
  List.filled_by(words.size, at => Word {
    text: words[at],
    color: if at < heard { ink } else { faint },
  })
}

// While she can still hear, an unfinished clause isn't yet a puzzle.
fn listening_mood(take reading: Reading, has_passed: Bool) -> Mood {
  if has_passed { return mood_of(reading) }
  reading.remarks.retain(remark => remark.tone != :puzzle)
  if reading.remarks.is_empty() { :calm } else { mood_of(reading) }
}

fn chatter(now: Int) -> F64 { 0.55 + 0.45 * (F64(now) / 35.0).sin() }

// The train starts this long before the window comes within earshot.
const pulling_away = 1700.0

// The middle of the window crosses the edges of earshot at just the moments that the rules say,
// and at a steady speed, so that the player can judge by eye how long is left.
pub fn window_position(run: Run, reach: F64) -> F64 {
  now = F64(run.now)
  speed = 2.0 * reach / F64(run.earshot())
  if now >= 0.0 {
    gone = max(now - F64(run.earshot()), 0.0)
    return stall_x - reach + speed * now + 0.00013 * gone * gone
  }

  // This cubic starts at rest, and arrives at the edge at that speed.
  part = max(1.0 + now / pulling_away, 0.0)
  distance = stall_x - reach - waiting_x
  waiting_x + part * part * (distance * (3.0 - 2.0 * part) + speed * pulling_away * (part - 1.0))
}

// A narrow screen shows only part of the stage, which keeps the stall in view and follows the
// window.
pub fn Scene.left_edge(self, view_width: F64) -> F64 {
  focus = if @ending is none { max(@window_x, waiting_x) } else { stall_x - 150.0 }
  centered = (focus + stall_x - view_width) / 2.0 - 10.0
  min(centered, stall_x - 120.0).clamp(0.0, max(stage_width - view_width, 0.0))
}
