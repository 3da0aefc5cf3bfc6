# Reviews

## 2027-01-09, of a9c4787

This second review looked where the one below didn't. I found one bug, with the browser's type set
larger, and none in what she hears, makes of it or writes back. That review's bug hasn't been fixed.

### What I tried

All of it was on the built page in Chromium, with phones and touch emulated. I didn't try the sound.

- The browser's settings: larger type, a minimum size of type, wider fonts and the dark theme.
- Bites before she arrives, in the first word, and just before, during and after a vendor's cry. The
  endings at a closeness of −60, 24, 25, 59, 60, 99 and 100. A processor 6 and 20 times slower.
- Double clicks and taps on "Fold the awnings", "Start over" and "Save as a picture", and holding
  Enter. Saving the picture during a passing, and just before starting over.
- Opening or reloading a second tab in mid-sentence and in mid-passing. Playing on with full storage,
  leaving the tab and coming back, and then making room. Clearing the site's data in mid-game.
- Resting the pointer on each word of five clauses, on six screens, and tabbing round the desk.
- I read the story for replies that give away unheard words or are untrue a day late, and saw none.

### Bugs

1. **With the browser's type set larger, the stage shrinks to nothing while the train passes.**
   - Input: in Chromium's settings, set Font size to "Very large", which is 24 pixels. Use a window
     whose page is 1536 by 730, as on many laptops. On day 15 she hears "those", and misses "flowers
     look worse than any patient". On day 16, choose all five clauses, and fold the awnings.
   - Right answer: README.md says that "while the train passes, the stage, the words and the button
     are in view together". The player has to watch her window and the earshot bar to time a bite.
   - What it did: the stage was 0 by 0 pixels, with only a dot for its outline, so there was no train,
     passenger or bar to see. A word was also behind the button's bar. The train ran all the same. It
     was the same at 1024 by 768, and at 900 by 740, where ten words were hidden.
   - Lesser cases, at 1536 by 730: day 16's own four clauses left a stage of 175 by 71. Day 2's five,
     after "your hat is ridiculous", left 317 by 129. With "Large" type, which is 20 pixels, day 16's
     five left 103 by 42 at 900 by 740, where ordinary type leaves 795 by 323.

### For the owner to decide

- **The button can move from under the finger or pointer as the awnings fold,** so a bite in the same
  place misses. On day 2, after "take a mango for the road", choose "is that book…" and "the
  butler…". Press the middle of the button, and press there again after "good". At 1280 by 720 it
  had moved up 38 pixels, and nothing was bitten. On a phone of 390 by 664, with the button scrolled
  just into view, the second tap hit "Save as a picture", which downloaded the strip in mid-passing.
- **So a double click can also cost the space bar.** At 1366 by 650, on day 1, choose "your hat…" and
  "I have been…", and double-click the middle of "Fold the awnings". The button loses the focus, and
  Space then scrolls the stage off the screen and doesn't bite.

## 2027-01-09, of c7ae25c

I found one bug, in high-contrast mode, and none in what she hears, makes of it or writes back.

### What I tried

All of it was on the built page in Chromium. Phones, touch and high contrast were emulated, and I
didn't listen to the sound.

- Nine whole games with random orders, bites, fifth choices and reloads, against a model written for
  this review. The heard words, forecasts, closeness, cards, fifth choices and last totals agreed.
  I looked over one game's saved picture.
- 768 passings with all four or five clauses, on 34 screens from 320 by 568 upward. The stage, the
  words and the button stayed in view, and from 1024 by 768 up each word kept its row.
- Full, blocked and cut-short storage, an older version's save, two tabs, and coming back by the Back
  button. A browser killed just after a passing, and just after starting over. Declining to start over.
- Reordering by keys and by touch, folding the awnings in mid-move, a double click on "Next morning",
  turning a phone in mid-passing, and ten idle minutes after the train has gone.

### Bugs

1. **In high-contrast mode, the forecast misleads, and the sound switch and chosen clauses vanish.**
   - Input: turn on forced colors, as a Windows contrast theme does. In Chromium's developer tools
     that's Rendering, "forced-colors: active". On day 1, choose "your hat…", "I have been…", "take a
     mango…" and "are you lost…" in that order, and fold the awnings.
   - Right answer: each control can be seen and read, and the legend tells a word that's sure to be
     heard from one that's too late. README.md says that each word shows its chance of being heard,
     and the player arranges the sentence by that.
   - What it did, in both the light and the dark theme: the legend had the same solid line for "sure
     to be heard" and "too late". "Lost or just going far", which she can't hear, had that line too,
     and differed from the sure words only by lighter type, which the legend doesn't show. The Sound
     button was invisible while the sound was on: white on white, or black on black. As the train
     passed, the words under the stage didn't show which had been said.
   - In the light theme, each chosen clause under "On your mind" was also white on pale yellow, and
     all but unreadable.

### For the owner to decide

- **She guesses wrong at 15 of the 120 clauses,** one on each of 15 days, if it's cut off after its
  first word and she hasn't heard the other that begins alike. On day 4, "I", cut from "I dreamt about
  that hat", gets "An offer, I think", while the fifth choice under it is labeled a confession.
  README.md allows this, and it costs no closeness.
- **A clause that's moved by the keys but not put down goes back without warning.** On day 1, choose
  "I have been…" and then "your hat…". On the second's handle press Space and Left, so that it's shown
  first, and click "Fold the awnings". The confession is said first, for −2 and not +3. The marks and
  the numbers on the choices do keep the old order until the clause is put down.
- **"Tomorrow you can finish with…" can need scrolling.** After a long sentence on day 16, it was
  partly or wholly behind the button's bar or off the screen at 360 by 568, 667 by 375 and 600 by 601.
  The fifth choice still comes the next morning.
- **The longest card is small in a phone's strip.** On day 16 she hears "I do not care about mangoes
  when you look like that you are not doing enough boasting for someone so". Panel 17's card is whole,
  but its type is about 8.5 pixels on a screen that's 320 wide.
