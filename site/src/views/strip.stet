// The comic strip, which gains a panel with each passing.
import browser
import icons { Icon }
import ../art/brush { Brush, prepare }
import ../art/panel { draw_last_panel, draw_panel, panel_height }
import ../art/poster { draw_poster }
import ../game
import ../rules/comic { Panel, panels }
import ../story/endings { ending_for }
import ../story/story { day_count }
import ./market

pub view Strip() {
  var has_failed = false
  live drawn = panels(game.diary)

  <section id="strip" class="strip" aria-labelledby="strip-title">
    <header>
      <h2 id="strip-title">
        if game.phase == :ended { "Your strip" } else { "The strip so far" }
      </h2>
      <p>"{@drawn.size} of {day_count} passings. What she missed is left in the gutter."</p>
      <button disabled={@drawn.is_empty()} on.click={@has_failed = not await download()}>
        <Icon name={icons.download}/>"Save as a picture"
      </button>
    </header>
    if @has_failed {
      <p role="alert" class="alert danger">"This browser couldn't make the picture."</p>
    }
    <div class="panels" key={market.wipes}>
      for panel in @drawn { <Picture key={panel.description()} panel={panel}/> }
      if game.phase == :ended {
        <LastPicture/>
      } else {
        <p class="blank">"Day {@drawn.size + 1} will be drawn here."</p>
      }
    </div>
  </section>
}

// Returns whether there was a picture to give.
fn download() -> Bool {
  canvas = draw_poster(game.diary, game.phase == :ended) else return false
  picture = await canvas.blob("image/png") else return false
  Files.download(File([picture], "as-the-train-goes-by.png", type: "image/png"))
  true
}

// A panel is painted once, with enough pixels to be sharp at any size that it's shown.
fn brush_for(canvas: HTMLCanvasElement) -> Brush? { prepare(canvas, 720, 846, panel_height) }

view Picture(panel: Panel) {
  <canvas
    role="img"
    aria-label={panel.description()}
    on.mount={if brush_for(element) is some(brush) { draw_panel(brush, panel) }}
  ></canvas>
}

view LastPicture() {
  live bond = game.diary.bond()
  live card = game.diary.card(day_count)
  live description = "Day 31: {ending_for(@bond).title}. Her card: {@card?.text() else ""}"

  <canvas
    key={@description}
    role="img"
    aria-label={@description}
    on.mount={if brush_for(element) is some(brush) { draw_last_panel(brush, @bond, @card) }}
  ></canvas>
}
