// The title, how the friendship stands, and the controls that are always at hand.
import icons { Icon }
import widgets/dialog
import widgets/tooltips
import ../game
import ../rules/diary { Bond }
import ../sound
import ./help { Help }
import ./wording { plain }

pub view Masthead() {
  var shows_help = false

  <header id="masthead" class="masthead">
    <h1>"As the Train Goes By"</h1>
    <Closeness/>
    <div class="tools">
      <button
        class="ghost icon"
        aria-label="How to play"
        data-tip="How to play"
        disabled={game.phase == :passing}
        on.click={@shows_help = true}
      >
        <Icon name={icons.circle_help}/>
      </button>
      <button
        class="ghost icon sound"
        aria-label="Sound"
        data-tip="Sound"
        aria-pressed={not sound.is_muted}
        on.click={sound.toggle()}
      >
        <Icon name={if sound.is_muted { icons.volume_x } else { icons.volume_2 }}/>
      </button>
      <button
        class="ghost icon"
        aria-label="Start over"
        data-tip="Start over"
        disabled={game.diary.passings.is_empty() or game.phase == :passing}
        on.click={await ask_to_start_over()}
      >
        <Icon name={icons.rotate_ccw}/>
      </button>
    </div>
  </header>
  if @shows_help { <Help on.close={@shows_help = false}/> }
  <dialog.ConfirmDialog/>
  <tooltips.Tooltips/>
}

fn ask_to_start_over() {
  detail = "She'll be a stranger again, and this strip will be gone."
  if await dialog.confirm(
    "Start over from day 1?",
    detail: detail,
    accept: "Forget it all",
    decline: "Keep it",
    is_destructive: true,
  ) {
    game.start_over()
  }
}

view Closeness() {
  live closeness = game.diary.closeness()

  <div class="closeness">
    <span class="bond">{game.diary.bond().label}</span>
    // The last bond begins at 100, so closeness is also a percentage of the way there.
    <span class="track" aria-hidden="true">
      <span class="fill" style.width="{@closeness.clamp(0, Bond.dear.least)}%"></span>
      for bond in Bond.all {
        <span
          class="station"
          class.reached={bond.least <= @closeness}
          style.left="{bond.least}%"
          data-tip="{bond.label}: {bond.least}"
        ></span>
      }
    </span>
    <span class="score" data-tip="Closeness">
      <Icon name={icons.heart}/><span class="sr-only">"Closeness "</span>{plain(@closeness)}
    </span>
  </div>
}
