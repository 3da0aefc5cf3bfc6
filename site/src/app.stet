import ./views/desk { Desk }
import ./views/market { Market }
import ./views/strip { Strip }

view Page() {
  <main>
    <header class="masthead"><h1>"As the Train Goes By"</h1></header>
    <Market/>
    <Desk/>
    <Strip/>
  </main>
}
