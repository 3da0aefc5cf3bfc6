"""The steps of playing the game, which the scripts share."""
import itertools
import json

from .chromium import Browser

# With this preloaded, the game's time stands still but for `pass`, however fast this machine is.
HELD_CLOCK = """{
  const nextFrame = requestAnimationFrame
  let gameTime = 0
  window.requestAnimationFrame = draw => nextFrame(() => draw(gameTime))

  // The game counts at most a quarter of a second to a frame.
  window.pass = async milliseconds => {
    await new Promise(nextFrame)
    for (const end = gameTime + milliseconds; gameTime < end; await new Promise(nextFrame)) {
      gameTime = Math.min(gameTime + 250, end)
    }
    await new Promise(nextFrame)
  }
}"""


class Game(Browser):
    def open_after(self, heard, unheard=()):
        """Opens a game in which she has heard and missed these words, a text for each day so far."""
        diary = json.dumps({"passings": [
            {"heard": got.split(), "unheard": missed.split()}
            for got, missed in itertools.zip_longest(heard, unheard, fillvalue="")
        ]})
        self.wait_for_element(".panels")
        self.call("Storage.clearDataForOrigin", origin=self.address, storageTypes="all")

        # A diary in localStorage counts until a day has been played.
        self.run(f"localStorage.diary = {json.dumps(diary)}")
        self.load()
        self.wait_for(
            f"document.querySelector('.caption h2')?.textContent.startsWith('Day {len(heard) + 1}:')")

    def open_on_day(self, day, heard="", unheard=""):
        """Opens a day, counted from 1, after silence but for these words on the day before."""
        earlier = [""] * (day - 2)
        self.open_after((earlier + [heard])[:day - 1], (earlier + [unheard])[:day - 1])

    def clauses(self):
        """The morning's choices, in the order that the desk lists them."""
        self.wait_for_element(".arranging .clause")
        return self.texts(".clause")

    def choose(self, clauses):
        """Chooses the clauses that begin with these words, in this order."""
        for clause in clauses:
            self.click(f'.choice[aria-label^="{clause}"]')

    def fold_awnings(self):
        self.run("document.querySelector('.main-button').scrollIntoView({ block: 'nearest' })")
        self.click(".arranging .main-button")
        self.wait_for_element(".passing, .parted")

    def start_saying(self, clauses):
        self.choose(clauses)
        self.fold_awnings()

    def pass_time(self, milliseconds):
        """This needs HELD_CLOCK."""
        # A passing that has just begun needs a frame to start counting from.
        self.run(f"pass(0).then(() => pass({milliseconds}))")

    def wait_for_parting(self):
        self.wait_for_element(".parted")

    def next_morning(self):
        self.click(".parted .main-button")
        self.wait_for_element(".arranging")
