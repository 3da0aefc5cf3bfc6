// A friendship carried on through a train's window, a few seconds a day.
import ./game
import ./views/desk { Desk }
import ./views/epilogue { Epilogue }
import ./views/market { Market }
import ./views/masthead { Masthead }
import ./views/strip { Strip }

view Page() {
  <main>
    <Masthead/>
    <Market/>
    if game.phase == :ended { <Epilogue/> } else { <Desk/> }
    <Strip/>
  </main>
}
