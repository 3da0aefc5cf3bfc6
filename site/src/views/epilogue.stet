// What's left when the thirty days are over.
import ../game
import ../story/story { day_count }

pub view Epilogue() {
  live passings = game.diary.passings

  <section class="epilogue" aria-label="How it went">
    <dl>
      <div><dt>"words she heard"</dt><dd>{@passings.sum(passing => passing.heard.size)}</dd></div>
      <div>
        <dt>"words she never will"</dt><dd>{game.diary.words_never_heard()}</dd>
      </div>
      <div>
        <dt>"of {day_count} sentences finished"</dt>
        <dd>{@passings.count(passing => passing.unheard.is_empty())}</dd>
      </div>
    </dl>
    <button class="main-button" autofocus on.click={Window.scroll_to("strip")}>
      "Read your strip"
    </button>
  </section>
}
