import ./briefing { Briefing }
import ./game
import ./hands
import ./instruments { Instruments }
import ./sky { Sky }

view Page() {
  <div class="game dark" on.keydown={hands.press_key(event)} on.keyup={hands.release_key(event)}>
    <header><h1>"The Falcon’s Sideways Look"</h1></header>
    <main>
      <div class="sky"><Sky/></div>
      <div class="strip"><Instruments/></div>
      <aside class="panel" tabindex="-1">
        if game.stage is :over(flight) {
          <h2>
            if flight.is_catch() { "Caught" } else { "Missed" }
          </h2>
          <button class="primary" autofocus on.click={game.perch(game.lesson)}>"Try again"</button>
        } else {
          <Briefing/>
        }
      </aside>
    </main>
  </div>
}
