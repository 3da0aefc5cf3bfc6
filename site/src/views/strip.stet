// The comic strip, which gains a panel with each passing.
import browser
import ../art/brush { prepare }
import ../art/panel { draw_panel, panel_height }
import ../game
import ../rules/comic { Panel, panels }
import ../story/story { day_count }

pub view Strip() {
  live drawn = panels(game.diary)

  <section id="strip" class="strip" aria-labelledby="strip-title">
    <header>
      <h2 id="strip-title">"The strip so far"</h2>
      <p>"{@drawn.size} of {day_count} passings. What she never heard is left in the gutter."</p>
    </header>
    <div class="panels">
      for panel in @drawn { <Picture key={panel.description()} panel={panel}/> }
      if not game.diary.is_full() {
        <p class="blank">"Day {@drawn.size + 1} will be drawn here."</p>
      }
    </div>
  </section>
}

view Picture(panel: Panel) {
  fn paint(canvas: HTMLCanvasElement) {
    if prepare(canvas, 600, 705, panel_height) is some(brush) { draw_panel(brush, panel) }
  }

  <canvas role="img" aria-label={panel.description()} on.mount={paint(element)}></canvas>
}
