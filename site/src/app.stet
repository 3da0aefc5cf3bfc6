// A friendship carried on through a train's window, a few seconds a day.
import widgets/dialog
import ./game
import ./rules/diary { Diary }
import ./rules/punctuation { written_out }
import ./rules/run { Run }
import ./views/desk { Desk }
import ./views/epilogue { Epilogue }
import ./views/market { Market }
import ./views/masthead { Masthead }
import ./views/strip { Strip }

// The driver goes at 82% to 122% of the day's pace, each as likely as the next.
claim before Run.new(_, _, whim) {
  any Random.below(choices) returned drawn { choices == 41 and whim == 82 + drawn }
}

// A day is only recorded as its run delivered it, and only once she has gone.
claim before Diary.record(_, _, passing) {
  any Run.passing(run) returned delivered { run.has_passed() and delivered == passing }
}

// The friendship is never forgotten without asking.
claim before game.start_over() { dialog.confirm returned true }

// What a screen reader says as the day goes on, since the focus stays on one button throughout.
live news: Text = match game.phase {
  :arranging | :ended =>
    "Day {game.day_index + 1}. {game.diary.card(game.day_index)?.text() else ""}"
  :passing => "The train is passing."
  :parted => "She heard: {written_out(game.reading)}"
}

view Page() {
  <main>
    <Masthead/>
    <div
      id="play"
      class="play {game.phase.name}"
      class.has-fifth-choice={game.fifth_choice is not none}
    >
      <Market/>
      if game.phase != :passing { <StorageTrouble/> }
      if game.phase == :ended { <Epilogue/> } else { <Desk/> }
    </div>
    <Strip/>
    <p class="sr-only" role="status">{@news}</p>
  </main>
}

view StorageTrouble() {
  if game.has_save_failed {
    <p role="alert" class="alert danger">
      "Your strip couldn't be saved on this device. You can play on, and keep it as a picture."
    </p>
  } else if game.is_save_unreadable {
    <p role="alert" class="alert danger">
      "Your saved strip couldn't be read, so the story starts again from here."
    </p>
  }
}
