import browser
import ./art/stage { draw_stage }
import ./game
import ./views/desk { Desk }

fn animate(canvas: HTMLCanvasElement) {
  loop {
    now = await Window.next_frame()
    draw_stage(canvas, game.day, now / 1000.0)
  }
}

view Page() {
  <main>
    <header class="masthead"><h1>"As the Train Goes By"</h1></header>
    <div class="stage">
      <canvas
        role="img"
        aria-label="A market on a railway line"
        on.mount={await animate(element)}
      ></canvas>
    </div>
    <Desk/>
  </main>
}
