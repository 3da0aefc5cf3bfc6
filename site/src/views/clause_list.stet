// The chosen clauses as a list that can be put in order, and what becomes of one that's lifted.
import extra/sortable
import ../game
import ../rules/rehearsal { Line, rehearse }

live lines = rehearse(game.day, game.sentence)

// Where a lifted clause is shown. The list only reports a move once the clause is put down.
var shown_move: sortable.Move<Text>? = none

// The clauses are in this one list both before and after the awnings fold, so they keep their rows.
pub view ClauseList(row: view(Line)) {
  live board = sortable.board(
    [@lines],
    line => line.clause.text(),
    line => line.clause.text(),
    flow: :across,
    on.move: game.reorder(value),
  )

  task follow_the_lifted_clause {
    restart on @board.planned

    @shown_move = @board.planned
  }

  <sortable.Column
    class="lines"
    board={@board}
    index={0}
    label="Clauses, in the order you'll say them"
    row={row}
  />
}

// She has to hear the clauses in the order that they're shown, but the list sends a lifted one back
// when it hears a click elsewhere. So the main button calls this for each way of pressing it:
// - A mouse or a finger, as it comes up. Any sooner, and the rows could shift the button from under
//   the press.
// - A key, as it goes down.
// - A click that has neither before it, such as a script's, as the awnings fold. The list has let
//   go by then, but the task above hasn't yet run.
//
// One press may so make the move twice. That's safe, since a move names the clause that this one
// goes before, and not a distance.
pub fn put_down_lifted_clause() {
  if @shown_move is some(move) { game.reorder(move) }
}
