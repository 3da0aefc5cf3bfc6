// The stage, with the day's caption and the passenger's card laid over its sky.
import browser
import ../art/brush { is_wiped }
import ../art/scene { Scene, final_scene, passing_scene, waiting_scene }
import ../art/stage { Stage }
import ../game
import ../rules/reply { Card, Mood }
import ../story/endings { ending_for }

live mood: Mood = if game.day_index == 0 { :calm } else { game.diary.mood(game.day_index - 1) }

// This reads the whole diary, which is too much to do for each frame.
live bond = game.diary.bond()

// A browser that loses its graphics wipes every canvas. The stage notices on its next frame, and
// whatever has this as its key is then painted afresh.
pub var wipes = 0

pub view Market() {
  <div id="stage" class="stage">
    <div id="picture" class="picture">
      <canvas
        key={@wipes}
        role="img"
        aria-label={description()}
        on.mount={await animate(element)}
      ></canvas>
    </div>
    if game.phase is :arranging | :ended {
      <div class="notes" key={game.day_index}>
        if game.day_index == 0 {
          <p class="premise">
            <strong>"You sell mangoes beside the track. "</strong>
            "For thirty mornings, a passenger will creep past your stall. Whatever you've said by the time her window has gone is all that she hears."
          </p>
        }
        if game.diary.card(game.day_index) is some(card) { <Reply card={card}/> }
        <section class="caption" aria-label="Today">
          if game.phase == :ended {
            ending = ending_for(@bond)
            <h2>"Day {game.day_index + 1}: {ending.title}"</h2>
            <p>{ending.story}</p>
          } else {
            <h2>"Day {game.day_index + 1}: {game.day.title}"</h2>
            <p>{game.day.caption}</p>
          }
        </section>
      </div>
    }
  </div>
}

view Reply(card: Card) {
  <blockquote class="reply">
    <small>
      if game.phase == :ended { "Her last card" } else { "The card at her window" }
    </small>
    <p>{card.message}</p>
    if card.postscript is some(postscript) { <p>"P.S. {postscript}"</p> }
  </blockquote>
}

fn description() -> Text {
  match game.phase {
    :arranging => "The train waits at the edge of the market. The passenger looks {@mood.name}."
    :passing => "The awnings are folded back, and her window is going by your stall."
    :parted => "The train has gone."
    :ended => "The train is back, with nobody at the first window."
  }
}

// Each morning the train takes this many milliseconds to draw up to the signal.
const drawing_up = 1200.0

fn animate(canvas: HTMLCanvasElement) {
  stage = Stage(canvas)
  var shown_day = game.day_index, morning = -drawing_up
  var now = await Window.next_frame()
  loop {
    if shown_day != game.day_index { (shown_day, morning) = (game.day_index, now) }
    var scene = scene_at(
      if Window.matches_media("(prefers-reduced-motion: reduce)") { 0.0 } else { now / 1000.0 }
    )
    scene.window_x -= 430.0 * max(1.0 - (now - morning) / drawing_up, 0.0).powi(2)
    stage.draw(scene)
    now = await Window.next_frame()
    if is_wiped(canvas) { break }
  }

  @wipes += 1
}

fn scene_at(time: F64) -> Scene {
  if game.phase == :ended { return final_scene(game.day, @bond, time) }
  run = game.run else return waiting_scene(game.day, @mood, time)
  passing_scene(game.day, run, time)
}
