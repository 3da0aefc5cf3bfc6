// How to play. The numbers come from the rules, so that they can't go out of date.
import widgets/dialog
import ../rules/diary { Bond }
import ../rules/scoring { Effect, mending }
import ./wording { signed }

table explanation(effect: Effect) -> Str {
  :welcome    => "a compliment, question, joke or offer"
  :wished_for => "the first one of the kind that she's hoping for"
  :cushioned  => "a confession, after a compliment that day"
  :blunt      => "a confession, with no compliment before it"
  :hurtful    => "a slight, which is usually half of something nice"
  :baffling   => "a puzzle (?) or a mix-up (?!)"
}

pub view Help(on.close) {
  <dialog.Dialog aria-labelledby="help-title" on.close={on.close()}>
    <div class="stack">
      <h2 id="help-title" tabindex="-1" autofocus>"How to play"</h2>
      <ol>
        <li>
          <strong>"Arrange a sentence. "</strong>
          "Choose clauses, and drag them into order. Point at a word, or use the arrow keys, to try stopping there. A fast train or a loud market leaves less time, and you have to wait out any vendor who shouts."
        </li>
        <li>
          <strong>"Fold the awnings. "</strong>
          "You start talking when her window comes within earshot. The driver may be faster or slower than usual, so watch the yellow bar."
        </li>
        <li>
          <strong>"Bite your tongue "</strong>
          "if the next clause won't fit. A press anywhere will do, or the space bar. You'll finish the word that you're on."
        </li>
      </ol>
      <p>
        "She answers tomorrow, and knows only the words that she heard. Each remark brings you closer, or doesn't:"
      </p>
      <dl>
        for effect in Effect.all {
          <div><dt>{signed(effect.worth)}</dt><dd>{explanation(effect)}</dd></div>
        }
      </dl>
      <p>
        <strong>"As I was saying. "</strong>
        "If one of the day's four clauses is cut off as a puzzle, a mix-up or a slight, a fifth choice lets you finish it, on the next morning only. Heard to the end, it's worth what the whole clause is, going by what she hoped for yesterday, and a compliment on either day softens it if it's a confession. Mending a slight adds {mending}. Cut off again, it's a puzzle, and there's no third try."
      </p>
      <p>
        "Closeness is shown by the heart. After thirty passings, it decides what happens on the thirty-first morning."
      </p>
      <ul>
        for bond in Bond.all { <li>"{bond.label}: {bond.least}"</li> }
      </ul>
      <button class="main-button" on.click={on.close()}>"Back to the stall"</button>
    </div>
  </dialog.Dialog>
}
