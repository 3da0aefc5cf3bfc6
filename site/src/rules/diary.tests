import random
import ../story/day { Day }
import ../story/story { arrangements }
import ./earshot { Whim, fastest_whim }
import ./reading { Tone }
import ./scoring { effects_of }
import ./word_lists { words_of }

pub fn passing(heard: Str, unheard: Str = "") -> Passing {
  Passing { heard: words_of(heard), unheard: words_of(unheard) }
}

pub fn diary_of(passings: [Passing]) -> Diary {
  var diary = Diary()
  for day, entry in passings { expect diary.record(day, entry) }
  diary
}

// A diary that's silent until a day, counted from 1, and then has these passings.
pub fn diary_from(day: Int, passings: [Passing]) -> Diary {
  diary_of(List.filled(day - 1, passing("")) + passings)
}

// Plays every day with the sentence that turns out best at this whim, and never bites its tongue.
pub fn best_play(whim: Whim) -> Diary { diary_of(days.map(day => best_passing(day, whim))) }

fn best_passing(day: Day, whim: Whim) -> Passing {
  sentences =
    arrangements(day.phrases.clauses).map(clauses => clauses.flat_map(clause => clause.words))
  passings = sentences.map(words => day.conditions.deliver(words, whim, none))
  passings.max_by(tried => worth_of_day(day.phrases.read(tried.heard)))
    else panic("there is no sentence")
}

test "tomorrow's card answers what was heard today" {
  diary = diary_of([
    passing("your hat is ridiculous", "in the best way"),
    passing("is that book any good"),
  ])
  expect diary.card(0) is none and diary.card(3) is none
  expect diary.card(1)?.message == "It was my mother's hat. She also had views on fruit sellers."
  expect diary.card(2)?.message == "Nobody has died yet, but I remain hopeful."
  expect diary.closeness() == -2 + 3
}

test "a day can't be recorded twice, or early, or after the last" {
  var diary = diary_of([passing("your hat")])
  expect not diary.record(0, passing("I")) and not diary.record(2, passing("I"))
  var full = diary_of(List.filled(30, passing("I")))
  expect full.is_full() and not full.record(30, passing("I"))
}

expect [-9, 24, 25, 59, 60, 99, 100].map(bond_at)
  == [:strangers, :strangers, :nodding, :nodding, :friends, :friends, :dear]

test "the dearest bond can be reached with the worst luck, and saying nothing leaves you strangers" {
  expect best_play(fastest_whim).bond() == :dear
  expect diary_of(List.filled(30, passing(""))).closeness() == 0
}

// The last day's worth, her face as it ends, and the card that answers it.
fn last_day(diary: Diary) -> (Int, Mood, Text) {
  day = diary.passings.size - 1
  (worth_of_day(diary.reading(day)), diary.mood(day), diary.card(day + 1)?.text() else "")
}

fn next_fifth_choice(diary: Diary) -> Text? { diary.fifth_choice(diary.passings.size)?.text() }

pub const slighted_hat = passing("your hat is ridiculous", unheard: "in the best way")

test "a compliment that was cut into a slight is mended the next day, and softens a confession" {
  expect next_fifth_choice(diary_of([slighted_hat])) == "as I was saying in the best way"
  asked = diary_of([slighted_hat, passing("as I was saying in the best way is that book any good")])
  expect last_day(asked)
    == (
      8,
      :pleased,
      "Oh, I SEE. Thank you. The hat has been told, and is being unbearable about it.",
    )
  expect asked.closeness() == 6

  confessed = passing("as I was saying in the best way I cannot read people at all")
  expect last_day(diary_of([slighted_hat, confessed])) is (8, :smitten, _)
}

test "cut off again, the slight stands, she quotes only today's words, and there's no third try" {
  diary = diary_of([slighted_hat, passing("as I was saying in the", unheard: "best way")])
  expect last_day(diary)
    == (
      0,
      :puzzled,
      "“As I was saying in the…” I leaned out for the rest, and got a face full of awning.",
    )
  expect diary.closeness() == -2 and next_fifth_choice(diary) is none
}

test "she doesn't ask for a third try" {
  cut = passing("your hat is ridiculous in the", unheard: "best way")
  diary = diary_of([cut, passing("as I was saying best", unheard: "way")])
  expect diary.card(2)?.text() == "“As I was saying best…” and then a wall."
}

test "a confession that's finished late needs a compliment, yesterday or earlier today" {
  cut = passing("I hate it", unheard: "when the train leaves")
  rest = "as I was saying when the train leaves"
  expect last_day(diary_from(3, [cut, passing(rest)]))
    == (
      0,
      :startled,
      "Oh, I SEE. “I hate it when the train leaves”, with no warning. I swallowed a cough drop whole.",
    )

  // It's worth 5, and today's compliment is worth 1 more.
  card = "Oh, I SEE. So does the train. You can hear it complaining."
  expect last_day(diary_from(3, [cut, passing("you look tired and it suits you {rest}")]))
    == (6, :smitten, card)
  complimented =
    passing("you have some nerve using a pen I hate it", unheard: "when the train leaves")
  expect last_day(diary_from(3, [complimented, passing(rest)])) == (5, :smitten, card)
}

test "yesterday's joke leaves today's wish for one to be granted, and the later wins the tie" {
  diary = diary_from(2, [
    passing("the butler did it", unheard: "with a durian"),
    passing("as I was saying with a durian seven across is always mango"),
  ])
  expect effects_of(diary.reading(2)) == [:welcome, :wished_for]
  expect last_day(diary) == (6, :pleased, "It was “Portugal”, but I made it fit.")
}

test "the fifth choice goes by what was meant, and all that she makes of it by what she heard" {
  (cactus, water) = ("killed a cactus once", "can water it as you pass")
  meant = each(cactus, water)
  cut = passing("you would make a lovely shrub I", unheard: meant)
  expect next_fifth_choice(diary_from(7, [cut])) == "as I was saying {meant}"
  expect diary_from(7, [cut, passing("as I was saying {cactus}")]).closeness() == 3 + 3
  expect diary_from(7, [cut, passing("as I was saying {water}")]).closeness() == 3 + 1
  expect last_day(diary_from(7, [cut, passing("as I was saying", unheard: meant)]))
    == (0, :puzzled, "I have put “As I was saying” in my diary, and left the page blank after it.")
}

test "there's no fifth choice after a whole clause, a beginning that she liked, silence or day 30" {
  (day, heard, unheard) = each(
    (1, "take a mango", "for the road"),
    (1, "take a mango for the road", "your hat is ridiculous in the best way"),
    (6, "I like you", "better than the last passenger"),
    (22, "you made a mess into a marvel I love you", "being here"),
    (22, "I love you", "being here"),
    (1, "", "take a mango for the road"),
    (30, "goodbye", "is too long to fit in"),
  )
  expect next_fifth_choice(diary_from(day, [passing(heard, unheard: unheard)])) is none
}

test "a fifth choice lasts one morning, and a day that takes it up can leave another" {
  expect next_fifth_choice(diary_of([slighted_hat, passing("is that book any good")])) is none

  // The compliment counts as heard on day 2, so it softens the confession that was begun then.
  second = passing("as I was saying in the best way I cannot read", unheard: "people at all")
  expect next_fifth_choice(diary_of([slighted_hat, second])) == "as I was saying people at all"
  expect last_day(diary_of([slighted_hat, second, passing("as I was saying people at all")]))
    is (3, :smitten, _)
}

test "a reply that would be untrue a day late has a late wording, and is unchanged on its own day" {
  cut = passing("is it over", unheard: "or is it just a bad day")
  expect last_day(diary_from(16, [cut, passing("as I was saying or is it just a bad day")]))
    == (3, :pleased, "Oh, I SEE. It was just a bad day. They've operated, and he's through it.")
  expect last_day(diary_from(16, [passing("is it over or is it just a bad day")]))
    == (1, :pleased, "Just a bad day. They operate this morning.")
}

test "the words that she never hears leave out those that she got late, and count none twice" {
  (heard, unheard, count) = each(
    ("as I was saying in the best way is that book any good", "", 0),
    ("as I was saying in the", "best way", 2),
    ("as I was saying", "in the best way", 4),
    ("as I", "was saying in the best way", 2 + 4),
    ("is that book any", "good as I was saying in the best way", 1 + 4 + 4),
    ("is that book any", "good", 4 + 1),
  )
  expect diary_of([slighted_hat, passing(heard, unheard: unheard)]).words_never_heard() == count
}

test "she guesses the kind of a clause that leaves her puzzled, and it's worth nothing" {
  (day, heard, unheard, worth, card) = each(
    (
      1,
      "take a",
      "mango for the road",
      0,
      "“Take a…” That had the makings of an offer. I've cleared a space.",
    ),
    (
      2,
      "is that book any good the butler",
      "did it with a durian",
      3,
      "Nobody has died yet, but I remain hopeful. P.S. “The butler…” That had the look of a joke. The awnings got the end.",
    ),
    (
      3,
      "you have some nerve using a pen I hate",
      "it when the train leaves",
      1,
      "It's only nerve if you get any right. P.S. “I hate…” That sounded like a confession. I held on to my hat.",
    ),
    (
      1,
      "your hat is ridiculous in the",
      "best way",
      0,
      "“Your hat is ridiculous in the…” That smelled like a compliment. The hat assumes so.",
    ),
  )
  diary = diary_from(day, [passing(heard, unheard: unheard)])
  expect last_day(diary) == (worth, :puzzled, card)
  expect next_fifth_choice(diary) == "as I was saying {unheard}"
}

test "a beginning that has its own reply keeps it, and gets no guess" {
  (heard, unheard, message) = each(
    (
      "your hat is ridiculous",
      "in the best way",
      "It was my mother's hat. She also had views on fruit sellers.",
    ),
    ("are you lost", "or just going far", "I am on rails."),
    ("take a mango", "for the road", "I tried. Please apologise to the man I took one from."),
  )
  expect diary_of([passing(heard, unheard: unheard)]).card(1) == Card { message }
}

test "she makes no guess at a clause that's cut off for a second time" {
  diary = diary_of([
    passing("take a", unheard: "mango for the road"),
    passing("as I was saying mango", unheard: "for the road"),
  ])
  expect diary.card(2)
    == Card { message: "“As I was saying mango…” The monk says that it's complete as it is." }
}

test "where two clauses begin alike, her guess goes by what she heard and not by what was meant" {
  meant = each("killed a cactus once", "can water it as you pass")
  expect diary_from(7, [passing("I", unheard: meant)]).card(7)?.text()
    == "“I…” A confession, I think. I shan't tell the conductor."
}

test "she doesn't guess at a clause that she has already heard to the end" {
  diary = diary_from(7, [passing("I killed a cactus once I", unheard: "can water it as you pass")])
  expect diary.card(7)?.postscript == "“I…” An offer, I think. I was brought up to refuse twice."
}

// A clause as the player knows it. If it's yesterday's, `taken_for` is how she took its beginning.
data Meant { words: List<Text>, tone: Tone, taken_for: Tone? = none }

data Tally { worth: Int = 0, has_compliment: Bool = false, fifth_choice: Meant? = none }

// A plain model of a day on which she hears `count` words. It keeps score from the player's side,
// where it's known which clause each word belongs to.
fn tally_of(day: Int, sentence: [Meant], count: Int, had_compliment: Bool) -> Tally {
  book = days[day].phrases
  var tally = Tally {}, left = count, is_wish_open = true
  for clause in sentence {
    (is_cut, is_fifth_choice) = (left < clause.words.size, clause.taken_for is not none)
    if left <= 0 or (is_cut and is_fifth_choice) { break }
    var tone = clause.tone
    if is_cut {
      tone =
        book.beginnings.first_where(known => known.words == clause.words[..left])?.tone else :puzzle
      if day < 29 and tone is :puzzle | :mix_up | :slight {
        words = words_of("as I was saying") + clause.words[left..]
        tally.fifth_choice = Meant { words, tone: clause.tone, taken_for: tone }
      }
    }

    is_wish = if is_fifth_choice {
      tone == days[day - 1].phrases.wish
    } else {
      tone == book.wish and is_wish_open
    }

    tally.worth += match tone {
      :puzzle | :mix_up => 0
      :slight => -2
      :confession => if tally.has_compliment or (is_fifth_choice and had_compliment) {
        3
      } else {
        -2
      }
      else => if is_wish { 3 } else { 1 }
    }

    if clause.taken_for == :slight { tally.worth += 2 }
    if tone == :compliment { tally.has_compliment = true }
    if is_wish and not is_fifth_choice { is_wish_open = false }
    left -= clause.words.size
  }

  tally
}

test "whole games get the fifth choices and scores in README.md, whether or not the choices are taken" {
  set_time_limit(120s)
  seed = each(0..60)
  takes_fifth_choices = seed % 4 != 0
  var rng = random.new(seed), diary = Diary(), closeness = 0, never_heard = 0
  var tally = Tally {}
  for at, day in days {
    var sentence =
      day.phrases.clauses.map(clause => Meant { words: clause.words, tone: clause.tone })
    if tally.fifth_choice is some(fifth) and takes_fifth_choices {
      never_heard -= fifth.words.size - 4
      sentence.push(fifth)
    }

    rng.shuffle(edit sentence)
    words = sentence.flat_map(clause => clause.words)
    count = rng.below(words.size + 1)
    expect diary.record(at, Passing { heard: words[..count], unheard: words[count..] })
    tally = tally_of(at, sentence, count, tally.has_compliment)
    closeness += tally.worth
    never_heard += words.size - count
    expect diary.fifth_choice(at + 1)?.words == tally.fifth_choice?.words
    expect diary.closeness() == closeness
    if not takes_fifth_choices {
      expect diary.reading(at) == day.phrases.read(diary.passings[at].heard)
    }
  }

  expect diary.words_never_heard() == never_heard
}
