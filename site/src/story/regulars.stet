// Days 7 to 12, in which it becomes a habit.
import ../rules/earshot { Conditions }
import ../rules/reading { Phrasebook, phrase }
import ./day { Day, cry }

pub const days: List<Day> = [
  Day {
    title: "The Fern",
    caption: "She has brought a fern, and has given it the better half of the seat.",
    prop: :fern,
    conditions: Conditions { pace: :ambling, din: :chatty },
    phrases: Phrasebook {
      wish: :compliment,
      clauses: [
        phrase(
          :compliment,
          "you would make a lovely shrub",
          "It's all I've ever wanted. Partial shade, and no meetings.",
        ),
        phrase(
          :question,
          "is your friend dead or just shy",
          "Shy. His name is Gerald, and he travels half fare.",
        ),
        phrase(
          :confession,
          "I killed a cactus once",
          "It takes real devotion to kill a cactus. I'm oddly moved.",
        ),
        phrase(
          :offer,
          "I can water it as you pass",
          "Gerald accepts. Aim high, and allow for the wind.",
        ),
      ],
      beginnings: [
        phrase(:slight, "is your friend dead", "He HEARD that. He has dropped a frond."),
        phrase(:slight, "I killed", "I have moved one seat back, and told the conductor."),
      ],
    },
  },
  Day {
    title: "Something Long and Red",
    caption: "She has taken up knitting. It's too soon to say what, and possibly too late.",
    prop: :knitting,
    conditions: Conditions { pace: :brisk, din: :chatty },
    phrases: Phrasebook {
      wish: :question,
      clauses: [
        phrase(
          :question,
          "what is that thing going to be",
          "A sock, originally. It has other ideas.",
        ),
        phrase(:compliment, "your hands are very quick", "It's panic. But thank you."),
        phrase(
          :confession,
          "I want you to knit me one",
          "One what? No, don't say. Whatever this is, it's yours.",
        ),
        phrase(
          :joke,
          "stop before it takes the carriage",
          "It has the luggage rack already. Save yourself.",
        ),
      ],
      beginnings: [
        phrase(:slight, "what is that thing", "That THING is eleven hours of my life."),
        phrase(:confession, "I want you", "I dropped nineteen stitches. I didn't mind."),
        phrase(:mix_up, "stop", "I don't drive it, you know."),
      ],
    },
  },
  Day {
    title: "The Heat",
    caption: "It's too hot to haggle, and too hot to hurry. Only the ice boy has the strength to shout.",
    sky: :hot,
    prop: :fan,
    conditions: Conditions {
      pace: :crawling,
      din: :hushed,
      cry: cry(:ice_boy, "ICE! ICE! ICE!", 2400, 4000),
    },
    phrases: Phrasebook {
      wish: :offer,
      clauses: [
        phrase(
          :offer,
          "I saved you a cold one",
          "I thought about that mango all the way to the coast. It helped.",
        ),
        phrase(
          :compliment,
          "you are hot on the heels of perfection",
          "I am damp on the seat of a train. But go on.",
        ),
        phrase(
          :confession,
          "I am melting and it isn't the weather",
          "Stand in the shade, and tell me again tomorrow.",
        ),
        phrase(
          :joke,
          "the fish have started cooking themselves",
          "I wondered what that was. Tell them it needs lime.",
        ),
      ],
      beginnings: [
        phrase(:mix_up, "I saved you", "From what? I'd like to send it a note."),
        phrase(:mix_up, "I saved you a cold", "Keep it. I'm expecting one of my own."),
        phrase(:mix_up, "you are hot", "Everybody is. It's thirty-nine degrees."),
        phrase(:mix_up, "I am melting", "Try to do it into a bucket."),
      ],
    },
  },
  Day {
    title: "Cake",
    caption: "There is a whole cake on her knees, with one slice already gone. It's payday, and the market is loud.",
    prop: :cake,
    conditions: Conditions { pace: :brisk, din: :loud },
    phrases: Phrasebook {
      wish: :joke,
      clauses: [
        phrase(:joke, "I see the cake was attacked", "There was a tunnel. Nobody saw anything."),
        phrase(:compliment, "you are sweeter than icing", "And I go just as hard if I'm left out."),
        phrase(
          :question,
          "are you old today by any chance",
          "Not me. My father is eighty. I'm taking him the rest.",
          late_wording: "Not me. My father is eighty. I took him the rest.",
        ),
        phrase(:confession, "I ate lunch at seven", "At last, someone I can respect."),
      ],
      beginnings: [
        phrase(:mix_up, "I see the cake", "And the cake sees you."),
        phrase(
          :compliment,
          "you are sweeter",
          "Than what? No, leave it. I'll take it as it stands.",
        ),
        phrase(:slight, "are you old", "I am now."),
      ],
    },
  },
  Day {
    title: "The Photograph",
    caption: "She is pointing a camera out of the window. Your end of the market is trying to look natural.",
    prop: :camera,
    conditions: Conditions {
      pace: :ambling,
      din: :chatty,
      cry: cry(:fishmonger, "SQUID!", 1200, 2000),
    },
    phrases: Phrasebook {
      wish: :compliment,
      clauses: [
        phrase(
          :compliment,
          "nobody looks at this place like you",
          "Somebody should. It's the best ninety seconds of the line.",
        ),
        phrase(
          :joke,
          "shoot me from my good side",
          "I got your ear and a squid. The squid is very good.",
        ),
        phrase(:confession, "I combed my hair for this", "I could tell. It looked astonished."),
        phrase(
          :offer,
          "I will pose with any fruit",
          "A pineapple, please. I want to see you suffer for art.",
        ),
      ],
      beginnings: [
        phrase(:slight, "nobody looks at this place", "I was, until you put me off."),
        phrase(:mix_up, "shoot me", "Surely trade isn't as bad as that."),
        phrase(:mix_up, "I will pose", "You were posing already. We could all see."),
      ],
    },
  },
  Day {
    title: "Running Late",
    caption: "The 8:40 is the 9:15 today, and the driver is taking it personally. Keep it short.",
    sky: :golden,
    conditions: Conditions { pace: :late, din: :chatty },
    phrases: Phrasebook {
      wish: :offer,
      clauses: [
        phrase(:offer, "come back tomorrow", "I have a season ticket. But it's nice to be asked."),
        phrase(
          :compliment,
          "you were worth the wait",
          "I've read that over several times, and I wrote it down myself.",
        ),
        phrase(
          :confession,
          "I thought you had left me",
          "It was a buffalo. I would never leave you for a buffalo.",
        ),
        phrase(
          :joke,
          "you are late for our meeting",
          "My apologies. Please read me the minutes. All four seconds.",
        ),
      ],
      beginnings: [
        phrase(:mix_up, "come back", "It only goes forwards. I did ask."),
        phrase(:slight, "you are late", "I shall pass that on to the buffalo."),
      ],
    },
  },
]
