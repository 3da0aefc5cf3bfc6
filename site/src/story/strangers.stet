// Days 1 to 6, in which there is somebody new on the 8:40.
import ../rules/earshot { Conditions }
import ../rules/reading { Phrasebook, phrase }
import ./day { Day, cry }

pub const days: List<Day> = [
  Day {
    title: "A Yellow Hat",
    caption: "The 8:40 waits at the signal, as it does every morning. Today there is someone new at the first window.",
    conditions: Conditions { pace: :crawling, din: :chatty },
    phrases: Phrasebook {
      wish: :compliment,
      clauses: [
        phrase(
          :compliment,
          "your hat is ridiculous in the best way",
          "Thank you. The hat has been told, and is being unbearable about it.",
        ),
        phrase(
          :confession,
          "I have been staring since the signal",
          "I know. You gave a man his change twice.",
        ),
        phrase(
          :question,
          "are you lost or just going far",
          "To the coast, every day for a month. I've bought cards to write on.",
        ),
        phrase(
          :offer,
          "take a mango for the road",
          "From a moving train? I admire your faith in my arms.",
        ),
      ],
      beginnings: [
        phrase(
          :slight,
          "your hat is ridiculous",
          "It was my mother's hat. She also had views on fruit sellers.",
        ),
        phrase(:mix_up, "I have been", "So have I. It's tiring, isn't it?"),
        phrase(:mix_up, "are you lost", "I am on rails."),
        phrase(:offer, "take a mango", "I tried. Please apologise to the man I took one from."),
      ],
    },
  },
  Day {
    title: "The Book",
    caption: "She is reading a fat green book, and has been on the same page since the signal.",
    prop: :book,
    conditions: Conditions { pace: :ambling, din: :chatty },
    phrases: Phrasebook {
      wish: :question,
      clauses: [
        phrase(
          :compliment,
          "you look awfully clever with that",
          "I'm on page nine. I have been on page nine since March.",
        ),
        phrase(:question, "is that book any good", "Nobody has died yet, but I remain hopeful."),
        phrase(
          :confession,
          "I cannot read people at all",
          "I'm mostly large print. You'll manage.",
        ),
        phrase(
          :joke,
          "the butler did it with a durian",
          "It's a history of canals. But I shall watch for him.",
        ),
      ],
      beginnings: [
        phrase(:mix_up, "you look", "I do. It's what the window is for."),
        phrase(:mix_up, "I cannot read", "Then these cards are going to be hard on us both."),
        phrase(:slight, "the butler did it", "I had four hundred pages left, you monster."),
      ],
    },
  },
  Day {
    title: "Seven Across",
    caption: "A crossword today, in ink. The fishmonger has had a delivery, and means to tell everyone.",
    prop: :newspaper,
    conditions: Conditions {
      pace: :ambling,
      din: :chatty,
      cry: cry(:fishmonger, "MACKEREL!", 2000, 2900),
    },
    phrases: Phrasebook {
      wish: :joke,
      clauses: [
        phrase(
          :compliment,
          "you have some nerve using a pen",
          "It's only nerve if you get any right.",
        ),
        phrase(:joke, "seven across is always mango", "It was “Portugal”, but I made it fit."),
        phrase(
          :confession,
          "I hate it when the train leaves",
          "So does the train. You can hear it complaining.",
        ),
        phrase(
          :question,
          "do you ever cheat at those",
          "I add squares. I don't consider it cheating.",
        ),
      ],
      beginnings: [
        phrase(:slight, "you have some nerve", "I have a valid ticket, is what I have."),
        phrase(:slight, "I hate it", "Nobody asked you to do the crossword."),
        phrase(:mix_up, "do you ever cheat", "What a thing to ask on a Wednesday."),
      ],
    },
  },
  Day {
    title: "Station Coffee",
    caption: "She is holding a cup of railway coffee well away from herself. The driver wants his lunch.",
    sky: :hot,
    prop: :cup,
    conditions: Conditions { pace: :brisk, din: :chatty },
    phrases: Phrasebook {
      wish: :offer,
      clauses: [
        phrase(:offer, "I could make you better coffee", "A puddle could. But yes, please."),
        phrase(
          :compliment,
          "you look tired and it suits you",
          "That is the nicest thing anyone has said to me before nine.",
        ),
        phrase(
          :confession,
          "I dreamt about that hat",
          "It dreams about you too. It tosses on its peg.",
        ),
        phrase(
          :joke,
          "that cup is eating the spoon",
          "It finished the spoon at the bridge and started on the lid.",
        ),
      ],
      beginnings: [
        phrase(:slight, "I could make you better", "I wasn't aware that I needed improving."),
        phrase(:slight, "you look tired", "And you look like someone who sits next to fish."),
      ],
    },
  },
  Day {
    title: "Another Man's Mango",
    caption: "She is eating a mango. It is not one of yours. The whole market has noticed, and is discussing it.",
    prop: :mango,
    conditions: Conditions { pace: :ambling, din: :loud },
    phrases: Phrasebook {
      wish: :joke,
      clauses: [
        phrase(:joke, "how could you and in public too", "It meant nothing to me. It was stringy."),
        phrase(:compliment, "even that mango looks good on you", "Most of it did end up on me."),
        phrase(:confession, "I am jealous of a fruit", "Don't be. It came to a sticky end."),
        phrase(
          :question,
          "who is he and what does he charge",
          "A man at the junction. Twelve for one. I was weak.",
        ),
      ],
      beginnings: [
        phrase(:slight, "how could you", "Quite easily. One peels it."),
        phrase(:confession, "I am jealous", "Already? It's only been five days."),
        phrase(:mix_up, "who is he", "Who is WHO? The man behind me is a monk."),
      ],
    },
  },
  Day {
    title: "Introductions",
    caption: "Cows on the line ahead, so the train will take its time. It occurs to you that you don't know her name.",
    sky: :golden,
    conditions: Conditions {
      pace: :crawling,
      din: :chatty,
      cry: cry(:durian_seller, "DURIAN!", 3000, 4000),
    },
    phrases: Phrasebook {
      wish: :question,
      clauses: [
        phrase(
          :question,
          "what is your problem with name tags",
          "Pins. It's Mali. Now you'll have to shout yours.",
        ),
        phrase(
          :compliment,
          "I like you better than the last passenger",
          "The last passenger was a crate of ducks, but thank you.",
        ),
        phrase(
          :confession,
          "I have been calling you Hat",
          "I've been calling you Mango. Let's not change a thing.",
        ),
        phrase(
          :offer,
          "my name is yours if you want it",
          "I think that may mean more than you meant. I'll keep it safe.",
        ),
      ],
      beginnings: [
        phrase(:slight, "what is your problem", "Until yesterday, I didn't think I had one."),
        phrase(
          :compliment,
          "I like you",
          "Well. I like you too, as far as I can tell at this speed.",
        ),
        phrase(:mix_up, "I have been calling you", "I don't have a telephone."),
        phrase(:mix_up, "my name is", "Pleased to meet you, Is."),
      ],
    },
  },
]
