// Days 19 to 24, in which the town gets ready for its festival.
import ../rules/earshot { Conditions }
import ../rules/reading { Phrasebook, phrase }
import ./day { Day, cry }

pub const days: List<Day> = [
  Day {
    title: "The Goat",
    caption: "The train is full for festival week. She is sharing her window with a goat.",
    prop: :goat,
    conditions: Conditions { pace: :brisk, din: :chatty },
    phrases: Phrasebook {
      wish: :question,
      clauses: [
        phrase(
          :question,
          "is that your husband or your lawyer",
          "My lawyer. He has eaten the evidence.",
        ),
        phrase(
          :compliment,
          "you are the prettier of the two",
          "It was close, but he has the better beard.",
        ),
        phrase(
          :confession,
          "I would queue for that seat",
          "It's yours, once he has finished eating it.",
          late_wording: "It's yours, or what he left of it.",
        ),
        phrase(
          :joke,
          "what a beard you have brought",
          "He grew it himself. He's eaten half of my cards.",
        ),
      ],
      beginnings: [
        phrase(
          :slight,
          "is that your husband",
          "We are just good friends, and I resent the question.",
        ),
        phrase(:slight, "what a beard", "I do hope that you were looking at the goat."),
        phrase(:slight, "what a beard you have", "It is the LIGHT."),
      ],
    },
  },
  Day {
    title: "Band Practice",
    caption: "The festival band is rehearsing behind the eggs. The fishmonger has the tuba, and sings his part as well.",
    sky: :lanterns,
    prop: :knitting,
    conditions: Conditions {
      pace: :crawling,
      din: :uproar,
      cry: cry(:fishmonger, "OOM-PAH!", 1900, 2800),
    },
    phrases: Phrasebook {
      wish: :compliment,
      clauses: [
        phrase(
          :compliment,
          "you are music to me",
          "Given what you were standing next to, I hope not.",
        ),
        phrase(:confession, "I cannot stand still near you", "I'd noticed. I thought it was ants."),
        phrase(:joke, "he plays it like a haddock", "That's unfair to haddock, who keep quiet."),
        phrase(:offer, "dance with me sitting down", "I did, from the elbows. The monk joined in."),
      ],
      beginnings: [
        phrase(:slight, "I cannot stand", "Can't stand WHAT? Me? The tuba? Say it's the tuba."),
        phrase(
          :offer,
          "dance with me",
          "There's a rule against it. I've read the notice twice to be sure.",
        ),
      ],
    },
  },
  Day {
    title: "The Rumour",
    caption: "The durian seller has told the whole market that the two of you are engaged. It has reached the train.",
    sky: :lanterns,
    prop: :fan,
    conditions: Conditions { pace: :ambling, din: :loud },
    phrases: Phrasebook {
      wish: :joke,
      clauses: [
        phrase(
          :joke,
          "marry me off and she gets commission",
          "Ten per cent, I heard. I'm holding out for a fridge.",
        ),
        phrase(
          :compliment,
          "anyone would be lucky to have you",
          "That's what I tell them. They go very quiet.",
        ),
        phrase(
          :confession,
          "I did not deny it very hard",
          "Nor did I. The conductor has bought a tie.",
        ),
        phrase(
          :question,
          "do you mind all the talk",
          "Not at all. It's the first time I've been news.",
        ),
      ],
      beginnings: [
        phrase(:confession, "marry me", "Ask me again when I'm stationary."),
        phrase(:slight, "do you mind", "Well, pardon ME for going past."),
        phrase(:mix_up, "I did not", "Nobody said you did. Now I think you did."),
      ],
    },
  },
  Day {
    title: "A Paper Lantern",
    caption: "She has made a lantern. It's meant to be a fish, or else it has been sat on.",
    sky: :lanterns,
    prop: :lantern,
    conditions: Conditions {
      pace: :ambling,
      din: :chatty,
      cry: cry(:ice_boy, "SHAVED ICE!", 2600, 3500),
    },
    phrases: Phrasebook {
      wish: :compliment,
      clauses: [
        phrase(
          :compliment,
          "you made a mess into a marvel",
          "It's a swan. But I'll accept marvel.",
        ),
        phrase(:question, "what will you wish for", "A longer market. Or a slower train."),
        phrase(
          :confession,
          "I love you being here",
          "I heard all five words. I've been thinking about the first three.",
        ),
        phrase(
          :offer,
          "I will hang it over my stall",
          "I'll throw it tomorrow. Have a bucket ready.",
          late_wording: "I'll throw it today. Have a bucket ready.",
        ),
      ],
      beginnings: [
        phrase(:slight, "you made a mess", "I was up until two with that glue."),
        phrase(
          :confession,
          "I love you",
          "I know that there was more. I have decided there wasn't.",
        ),
        phrase(:mix_up, "I will hang", "It's only a lantern. Nobody need hang."),
      ],
    },
  },
  Day {
    title: "The Quarrel",
    caption: "Yesterday a mango from your stall got into the carriage at speed, and hit the hat. She is behind her newspaper.",
    sky: :gray,
    prop: :newspaper,
    conditions: Conditions { pace: :brisk, din: :chatty },
    phrases: Phrasebook {
      wish: :offer,
      clauses: [
        phrase(
          :offer,
          "I will pay for the hat",
          "The hat doesn't want money. It wants you to have suffered. That'll do.",
        ),
        phrase(
          :confession,
          "it was me and I am sorry",
          "I know. It had your sticker on it. You're forgiven.",
        ),
        phrase(
          :compliment,
          "it looks better with the dent",
          "It does, and that's what is so annoying.",
        ),
        phrase(:joke, "you had it coming by airmail", "Next time, put a stamp on it."),
      ],
      beginnings: [
        phrase(:mix_up, "I will pay", "Oh, you will."),
        phrase(:confession, "it was me", "I know. It had your sticker on it."),
        phrase(:slight, "you had it coming", "I have asked for a seat on the other side."),
      ],
    },
  },
  Day {
    title: "The Festival",
    caption: "Every lantern is lit, though it's broad day. The crowd is so thick that the train can barely move.",
    sky: :lanterns,
    prop: :lantern,
    conditions: Conditions {
      pace: :crawling,
      din: :loud,
      cry: cry(:durian_seller, "HAPPY FESTIVAL!", 3200, 4300),
    },
    phrases: Phrasebook {
      wish: :compliment,
      clauses: [
        phrase(
          :compliment,
          "you outshine the lot of them",
          "There were nine hundred. I counted, so as to enjoy that properly.",
          late_wording: "There were nine hundred. I asked, so as to enjoy that properly.",
        ),
        phrase(
          :confession,
          "my wish was about a window",
          "Mine was about an awning. We mustn't tell anyone.",
        ),
        phrase(
          :offer,
          "get off and see it with me",
          "I had my hand on the door. Father was expecting me. But I had it there.",
          late_wording: "And now it's over. Father was expecting me. But I'd have had my hand on the door.",
        ),
        phrase(
          :joke,
          "the band has set itself on fire",
          "And yet they played on. It was an improvement.",
        ),
      ],
      beginnings: [
        phrase(:slight, "get off", "I have as much right to this train as anybody."),
        phrase(:mix_up, "my wish was", "Don't! It won't come true. Oh, you didn't. Good."),
      ],
    },
  },
]
