// What one morning of the story is made of.
import ../rules/earshot { Conditions, Cry, Vendor }
import ../rules/reading { Phrasebook }
import ../rules/speech { Span }

pub type Sky = clear | hot | gray | rain | storm | rainbow | lanterns | golden

// What the passenger has with her.
pub type Prop =
  | nothing
  | book
  | newspaper
  | cup
  | mango
  | fern
  | knitting
  | fan
  | cake
  | camera
  | flowers
  | handkerchief
  | lantern
  | goat
  | ticket
  | suitcase
  | scarf

// The player may have said anything so far, so a caption only tells what the whole market knows.
pub data Day {
  title: Text,
  caption: Text,
  sky: Sky = :clear,
  prop: Prop = :nothing,
  conditions: Conditions,
  phrases: Phrasebook,
}

pub fn cry(vendor: Vendor, words: Str, from: Int, to: Int) -> Cry {
  Cry { vendor, words, span: Span { from, to } }
}
