// One button serves all day, so that it keeps the focus and the space bar can play the game.
import ../game
import ../sound
import ./clause_list { put_down_lifted_clause }
import ./scrolling

live label: Text = match game.phase {
  :arranging => "Fold the awnings"
  :passing => if game.run?.bitten_at is none { "Bite your tongue" } else { "Tongue bitten" }
  :parted | :ended => "Next morning"
}

live is_ready = match game.phase {
  :arranging => not game.sentence.is_empty()
  :passing => game.run?.can_bite() else false
  :parted | :ended => true
}

pub view MainButton() {
  <Target covers_screen={game.phase == :passing} on.press={press()}>
    <button
      id="main-button"
      class="main-button"
      aria-disabled={not @is_ready}
      on.mouseup={put_down_lifted_clause()}
      on.keydown={put_down_lifted_clause()}
    >
      {@label}
    </button>
  </Target>
}

fn press() {
  match game.phase {
    :arranging => fold_awnings()
    :passing => bite_tongue()
    :parted | :ended => next_morning()
  }
}

fn fold_awnings() {
  take_focus()
  if not @is_ready { return }
  sound.wake()
  put_down_lifted_clause()
  game.fold_awnings()
  scrolling.show_passing()
}

fn bite_tongue() {
  take_focus()
  game.bite_tongue()
}

fn next_morning() {
  game.next_morning()
  scrolling.show_morning()
}

// The space bar has to bite after a press, and Safari doesn't focus a button that's clicked.
fn take_focus() { Window.focus("main-button") }

// The button moves as the awnings fold and the player's hand doesn't. So its clicks are taken by
// this element, which can cover the screen, and leaves the focus alone. As on the button, every
// press counts, since the run itself refuses a bite that's too early.
view Target(covers_screen: Bool, children: view(), on.press) {
  <div
    class="target"
    class.covering={covers_screen}
    role="presentation"
    data-allow-double-press={if covers_screen { "" } else { none }}
    on.mousedown={if event.target_is_self { event.prevent_default() }}
    on.click={on.press()}
  >
    children()
  </div>
}
