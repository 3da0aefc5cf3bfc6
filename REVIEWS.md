# Reviews

## 2027-01-09, of c7ae25c

I found one bug, in high-contrast mode, and none in what she hears, makes of it or writes back.

### What I tried

All of it was on the built page in Chromium. Phones, touch and high contrast were emulated, and I
didn't listen to the sound.

- Nine whole games with random orders, bites, fifth choices and reloads, against a model written for
  this review. The heard words, forecasts, closeness, cards, fifth choices and last totals agreed.
  I looked over one game's saved picture.
- 768 passings with all four or five clauses, on 34 screens from 320 by 568 upward. The stage, the
  words and the button stayed in view, and from 1024 by 768 up each word kept its row.
- Full, blocked and cut-short storage, an older version's save, two tabs, and coming back by the Back
  button. A browser killed just after a passing, and just after starting over. Declining to start over.
- Reordering by keys and by touch, folding the awnings in mid-move, a double click on "Next morning",
  turning a phone in mid-passing, and ten idle minutes after the train has gone.

### Bugs

1. **In high-contrast mode, the forecast misleads, and the sound switch and chosen clauses vanish.**
   - Input: turn on forced colors, as a Windows contrast theme does. In Chromium's developer tools
     that's Rendering, "forced-colors: active". On day 1, choose "your hat…", "I have been…", "take a
     mango…" and "are you lost…" in that order, and fold the awnings.
   - Right answer: each control can be seen and read, and the legend tells a word that's sure to be
     heard from one that's too late. README.md says that each word shows its chance of being heard,
     and the player arranges the sentence by that.
   - What it did, in both the light and the dark theme: the legend had the same solid line for "sure
     to be heard" and "too late". "Lost or just going far", which she can't hear, had that line too,
     and differed from the sure words only by lighter type, which the legend doesn't show. The Sound
     button was invisible while the sound was on: white on white, or black on black. As the train
     passed, the words under the stage didn't show which had been said.
   - In the light theme, each chosen clause under "On your mind" was also white on pale yellow, and
     all but unreadable.

### For the owner to decide

- **She guesses wrong at 15 of the 120 clauses,** one on each of 15 days, if it's cut off after its
  first word and she hasn't heard the other that begins alike. On day 4, "I", cut from "I dreamt about
  that hat", gets "An offer, I think", while the fifth choice under it is labeled a confession.
  README.md allows this, and it costs no closeness.
- **A clause that's moved by the keys but not put down goes back without warning.** On day 1, choose
  "I have been…" and then "your hat…". On the second's handle press Space and Left, so that it's shown
  first, and click "Fold the awnings". The confession is said first, for −2 and not +3. The marks and
  the numbers on the choices do keep the old order until the clause is put down.
- **"Tomorrow you can finish with…" can need scrolling.** After a long sentence on day 16, it was
  partly or wholly behind the button's bar or off the screen at 360 by 568, 667 by 375 and 600 by 601.
  The fifth choice still comes the next morning.
- **The longest card is small in a phone's strip.** On day 16 she hears "I do not care about mangoes
  when you look like that you are not doing enough boasting for someone so". Panel 17's card is whole,
  but its type is about 8.5 pixels on a screen that's 320 wide.
