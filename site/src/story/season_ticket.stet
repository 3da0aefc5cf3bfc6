// Days 25 to 30, in which the ticket runs out.
import ../rules/earshot { Conditions }
import ../rules/reading { Phrasebook, phrase }
import ./day { Day, cry }

pub const days: List<Day> = [
  Day {
    title: "Five More Days",
    caption: "Her father is going home on the thirtieth. She is studying her season ticket, which ends on the same day.",
    prop: :ticket,
    conditions: Conditions { pace: :ambling, din: :chatty },
    phrases: Phrasebook {
      wish: :question,
      clauses: [
        phrase(
          :question,
          "what happens to us after that",
          "I don't know. I've never known anyone in instalments before.",
        ),
        phrase(
          :compliment,
          "you have ruined all other trains",
          "Good. I never liked the look of the 10:05.",
        ),
        phrase(
          :confession,
          "I am glad he is well and also furious",
          "That is exactly it. I've been trying to fit that on a card all week.",
        ),
        phrase(
          :joke,
          "I know a man who forges tickets",
          "If it's the ice boy, he has already sold me one. It melted.",
        ),
      ],
      beginnings: [
        phrase(:slight, "you have ruined", "Ruined what? I've hardly moved."),
        phrase(
          :compliment,
          "I am glad he is well",
          "So am I. Thank you for thinking of him first.",
        ),
        phrase(:mix_up, "I know a man", "How nice for you."),
      ],
    },
  },
  Day {
    title: "Gerald Again",
    caption: "The fern is back from the hospital, twice the size. She keeps looking from it to your stall.",
    sky: :hot,
    prop: :fern,
    conditions: Conditions {
      pace: :brisk,
      din: :chatty,
      cry: cry(:fishmonger, "PRAWNS!", 1500, 2200),
    },
    phrases: Phrasebook {
      wish: :offer,
      clauses: [
        phrase(
          :offer,
          "leave him with me",
          "He'd like that. I would have to come and check on him, of course.",
        ),
        phrase(
          :compliment,
          "everything grows near you",
          "It's the talking. He's trying to get away.",
        ),
        phrase(
          :confession,
          "I kept your cards in the till",
          "That explains the change you've been giving.",
        ),
        phrase(
          :joke,
          "he has been eating the patients",
          "Only the ones who weren't using their beds.",
        ),
      ],
      beginnings: [
        phrase(:mix_up, "leave him", "We've been through too much together."),
        phrase(:mix_up, "everything grows", "How true. Are you feeling all right?"),
      ],
    },
  },
  Day {
    title: "The Suitcase",
    caption: "She has started bringing his things home. The driver is in a hurry, and the market is oddly quiet.",
    sky: :gray,
    prop: :suitcase,
    conditions: Conditions { pace: :late, din: :hushed },
    phrases: Phrasebook {
      wish: :compliment,
      clauses: [
        phrase(
          :compliment,
          "I will not miss a thing about you",
          "I had to read that twice. You mean you've noticed everything. So have I.",
        ),
        phrase(
          :confession,
          "I practise these all night",
          "I do eleven drafts of every card. This is the twelfth.",
        ),
        phrase(
          :question,
          "is there room in there for me",
          "If you fold. I've taken out the slippers, in case.",
        ),
        phrase(:joke, "you pack like a burglar", "Some of it IS the hospital's."),
      ],
      beginnings: [
        phrase(:slight, "I will not miss", "Well. That's me told."),
        phrase(:slight, "I will not miss a thing", "Not one? Not even the hat?"),
        phrase(:mix_up, "is there room", "There's the whole luggage rack."),
      ],
    },
  },
  Day {
    title: "The Scarf",
    caption: "The knitting is finished. It is four metres long, and she is wearing most of it.",
    prop: :scarf,
    conditions: Conditions {
      pace: :ambling,
      din: :chatty,
      cry: cry(:durian_seller, "LAST DURIANS!", 2500, 3500),
    },
    phrases: Phrasebook {
      wish: :joke,
      clauses: [
        phrase(
          :joke,
          "that is the worst sock I ever loved",
          "It has a heel, if you look. It has three.",
        ),
        phrase(
          :compliment,
          "you made that out of mornings",
          "Twenty of them. You can see the storm, where it goes tight.",
        ),
        phrase(
          :confession,
          "I am cold for the first time ever",
          "It's thirty-four degrees. You shall have it when I go.",
        ),
        phrase(
          :question,
          "who is the lucky giraffe",
          "Someone who stands about in all weathers, starting sentences.",
        ),
      ],
      beginnings: [
        phrase(:slight, "that is the worst", "I've begun unpicking it."),
        phrase(:slight, "that is the worst sock", "It is a SCARF. It has been a scarf for weeks."),
        phrase(:mix_up, "I am cold", "You've always seemed quite friendly to me."),
      ],
    },
  },
  Day {
    title: "The Day Before",
    caption: "Everybody knows that tomorrow is the last day, and everybody is shouting advice.",
    sky: :golden,
    conditions: Conditions { pace: :brisk, din: :uproar },
    phrases: Phrasebook {
      wish: :question,
      clauses: [
        phrase(:question, "will you write to me", "What do you think I've been doing?"),
        phrase(:compliment, "you are my best hour", "It's four seconds. But I know what you mean."),
        phrase(
          :confession,
          "I am not ready",
          "Nor me. I've asked the driver to get lost.",
          late_wording: "Nor was I. I asked the driver to get lost, but he's on rails.",
        ),
        phrase(:joke, "I blame the timetable", "I've written to it in the strongest terms."),
      ],
      beginnings: [
        phrase(:mix_up, "will you", "Probably. It depends a little on the verb."),
        phrase(:compliment, "you are my best", "Your best what? No. I like it better open."),
        phrase(:mix_up, "I am not", "You are, you know."),
      ],
    },
  },
  Day {
    title: "The Last Passing",
    caption: "The driver slows to a crawl without being asked. For the first time in living memory, the market shuts up.",
    sky: :golden,
    prop: :scarf,
    conditions: Conditions { pace: :crawling, din: :hushed },
    phrases: Phrasebook {
      wish: :compliment,
      clauses: [
        phrase(
          :compliment,
          "you were the best part of every day",
          "And you were the best part of going to a hospital. I mean that more than it sounds.",
        ),
        phrase(:confession, "I love you and I never finish anything", "You finished that one."),
        phrase(
          :offer,
          "there is a stool here with your name on it",
          "Is it spelled right? Never mind. I'd sit on it anyway.",
        ),
        phrase(:joke, "goodbye is too long to fit in", "Then we had better not say it."),
      ],
      beginnings: [
        phrase(
          :compliment,
          "you were the best",
          "Were? I'm only going home, not dying. But so were you.",
        ),
        phrase(:confession, "I love you", "That's a whole sentence, you know. You can stop there."),
        phrase(:mix_up, "there is a stool", "There is. I've often admired it."),
        phrase(:slight, "goodbye", "Is that all? After thirty days, I'd hoped for a verb."),
      ],
    },
  },
]
