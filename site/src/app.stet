// A friendship carried on through a train's window, a few seconds a day.
import ./game
import ./views/desk { Desk }
import ./views/epilogue { Epilogue }
import ./views/market { Market }
import ./views/masthead { Masthead }
import ./views/strip { Strip }

// What a screen reader says as the day goes on, since the focus stays on one button throughout.
live news: Text = match game.phase {
  :arranging | :ended =>
    "Day {game.day_index + 1}. {game.diary.card(game.day_index)?.text() else ""}"
  :passing => "The train is passing."
  :parted => "She heard: {game.reading.sentence()}"
}

view Page() {
  <main>
    <Masthead/>
    <Market/>
    if game.phase == :ended { <Epilogue/> } else { <Desk/> }
    <Strip/>
    <p class="sr-only" role="status">{@news}</p>
  </main>
}
