// The thirty-first morning, which depends on how close the two have become.
import ../rules/diary { Bond }

pub data Ending { title: Text, story: Text }

pub fn ending_for(bond: Bond) -> Ending {
  match bond {
    :strangers => Ending {
      title: "A Face on a Train",
      story: "The first window is empty. The conductor hands down one last card. She asked him once, he says, whether the mango seller was quite well.",
    }
    :nodding => Ending {
      title: "Gerald Stays",
      story: "The first window is empty, but the conductor hands down a card and a fern. You still look up at 8:40 every day. So does the fern.",
    }
    :friends => Ending {
      title: "To Be Continued",
      story: "The conductor hands down a card, a fern, and four metres of scarf with an address pinned to it. You begin a letter that night, and can't think where to stop.",
    }
    :dear => Ending {
      title: "The Rest of the Sentence",
      story: "The first window is empty. You're still looking at it when someone on foot puts down a fern, and winds a scarf round your neck. “Now,” she says. “You were saying?”",
    }
  }
}
