// Days 13 to 18, in which the weather turns, and so does the news from the coast.
import ../rules/earshot { Conditions }
import ../rules/reading { Phrasebook, phrase }
import ./day { Day, cry }

pub const days: List<Day> = [
  Day {
    title: "First Rain",
    caption: "The rains have come, and are drumming on every awning. She has left her window open anyway.",
    sky: :rain,
    conditions: Conditions { pace: :ambling, din: :loud },
    phrases: Phrasebook {
      wish: :joke,
      clauses: [
        phrase(:joke, "the fish think they are going home", "Don't tell them. Let them have this."),
        phrase(
          :compliment,
          "you smell like rain on hot stones",
          "From there? It's probably the train, but I'll take the credit.",
        ),
        phrase(
          :confession,
          "I only came out for you",
          "You're soaked through, you idiot. I was very glad.",
        ),
        phrase(:offer, "shut your window and I will mime", "Never. I've seen you point at things."),
      ],
      beginnings: [
        phrase(:slight, "you smell", "I am in a tin box with sixty people and a duck."),
        phrase(:slight, "shut your window", "Shut your stall."),
        phrase(:mix_up, "the fish think", "That's a terrible thing to learn so late in life."),
      ],
    },
  },
  Day {
    title: "A Cold",
    caption: "She left her window open in the rain. You can hear the sneezes from here.",
    sky: :rain,
    prop: :handkerchief,
    conditions: Conditions { pace: :brisk, din: :chatty },
    phrases: Phrasebook {
      wish: :offer,
      clauses: [
        phrase(
          :offer,
          "I have ginger and honey for that",
          "The conductor caught the jar. He's feeling much better.",
        ),
        phrase(
          :compliment,
          "your nose is red as a rose apple",
          "I've never been so tenderly compared to stock.",
        ),
        phrase(
          :confession,
          "I worry about you at night",
          "I mostly lie there honking. But it helps to know.",
        ),
        phrase(:joke, "go away germs and leave her be", "They laughed at you. But two have left."),
      ],
      beginnings: [
        phrase(:slight, "your nose is red", "Thank you. I'd been wondering what that glow was."),
        phrase(
          :confession,
          "I worry about you",
          "Nobody's done that for a while. Carry on, if you like.",
        ),
        phrase(:slight, "go away", "I was. I do it every day."),
      ],
    },
  },
  Day {
    title: "Flowers",
    caption: "The conductor has told the ice boy, who has told everyone: she goes to visit her father in the coast hospital.",
    sky: :gray,
    prop: :flowers,
    conditions: Conditions { pace: :ambling, din: :hushed },
    phrases: Phrasebook {
      wish: :question,
      clauses: [
        phrase(
          :question,
          "how is he doing today",
          "Complaining about the soup. The doctors say that's a good sign.",
          late_wording: "He was complaining about the soup when you began asking. I wish he still were.",
        ),
        phrase(
          :compliment,
          "you are a good daughter you know",
          "I'm an adequate one with a season ticket. But thank you.",
        ),
        phrase(
          :confession,
          "I never visited mine enough",
          "Nobody does. You could tell me about him, a bit at a time.",
        ),
        phrase(
          :joke,
          "those flowers look worse than any patient",
          "That's the idea. He likes to feel he's winning.",
        ),
      ],
      beginnings: [
        phrase(:mix_up, "how is he", "How is he WHAT? He's several things, most of them loud."),
        phrase(
          :compliment,
          "you are a good daughter",
          "I had to look out of the other window for a while.",
        ),
        phrase(:slight, "those flowers look worse", "They were all that the station had."),
      ],
    },
  },
  Day {
    title: "No Book",
    caption: "No book today, and no knitting. She is just looking at the rain. Even the fishmonger keeps his voice down.",
    sky: :rain,
    conditions: Conditions { pace: :crawling, din: :hushed },
    phrases: Phrasebook {
      wish: :compliment,
      clauses: [
        phrase(
          :compliment,
          "you are not doing enough boasting for someone so brave",
          "I didn't feel brave. I've been trying it on since, and it nearly fits.",
        ),
        phrase(
          :offer,
          "cry if you like and I will blame onions",
          "I did, at the bridge. The onions have taken it very well.",
        ),
        phrase(
          :confession,
          "I do not care about mangoes when you look like that",
          "That's the most shocking thing you've ever said. Thank you.",
        ),
        phrase(
          :question,
          "is it over or is it just a bad day",
          "Just a bad day. They operate this morning.",
          late_wording: "It was just a bad day. They've operated, and he's through it.",
        ),
      ],
      beginnings: [
        phrase(:slight, "you are not doing enough", "I know. I tell myself that every night."),
        phrase(:offer, "cry if you like", "I did, at the bridge. It was good to have permission."),
        phrase(:slight, "I do not care", "Then I wish you hadn't said so."),
        phrase(:slight, "is it over", "No. Please don't ask me that."),
      ],
    },
  },
  Day {
    title: "The Storm",
    caption: "It's the day of the operation, and the sky is throwing furniture. You'll get a handful of words at most.",
    sky: :storm,
    conditions: Conditions { pace: :ambling, din: :uproar },
    phrases: Phrasebook {
      wish: :offer,
      clauses: [
        phrase(
          :offer,
          "I will be here",
          "You were. I looked for your awning before anything else.",
        ),
        phrase(
          :compliment,
          "you are tough as durian",
          "And as hard to get on public transport. He's through it. He's asleep.",
          late_wording: "And as hard to get on public transport. He's through it, and wide awake.",
        ),
        phrase(
          :confession,
          "I am scared too",
          "That made two of us, which was easier. He's through it.",
          late_wording: "That made two of us, if only I'd known. He's through it.",
        ),
        phrase(
          :joke,
          "nice weather for eels",
          "I laughed in the waiting room, and got looked at.",
          late_wording: "I laughed on the ward, and got looked at.",
        ),
      ],
      beginnings: [
        phrase(:mix_up, "I will", "I don't know what, but I believed you."),
        phrase(
          :compliment,
          "you are tough",
          "I had to be until four o'clock. Then they said he'd do.",
        ),
        phrase(:confession, "I am scared", "So was I. It's all right now. He's asleep."),
        phrase(:mix_up, "nice weather", "I can only assume that you've been struck by something."),
      ],
    },
  },
  Day {
    title: "After the Storm",
    caption: "The news came up the line before the train did: he's awake, and has insulted a surgeon.",
    sky: :rainbow,
    prop: :flowers,
    conditions: Conditions {
      pace: :ambling,
      din: :chatty,
      cry: cry(:durian_seller, "HE'S AWAKE!", 2300, 3400),
    },
    phrases: Phrasebook {
      wish: :joke,
      clauses: [
        phrase(
          :joke,
          "I hear the surgeon may pull through",
          "It's touch and go. Father has asked to see him again.",
        ),
        phrase(
          :compliment,
          "your face is the wrong way for frowning",
          "It's been like this since yesterday. It's starting to ache.",
          late_wording: "It's been like this since he came through. It's starting to ache.",
        ),
        phrase(
          :confession,
          "I lit a candle and lost an awning",
          "I saw the scorch mark. It's the best present I've ever had.",
        ),
        phrase(:offer, "give him my best mango", "He says it's underripe, and wants another."),
      ],
      beginnings: [
        phrase(:slight, "your face is the wrong way", "It's the way it came."),
        phrase(:confession, "I lit a candle", "For us? It worked. You should go into business."),
        phrase(:mix_up, "give him my best", "He says he doesn't know you, and to send it anyway."),
      ],
    },
  },
]
