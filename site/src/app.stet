import ./sky { Sky }

view Page() {
  <div class="game dark">
    <header><h1>"The Falcon’s Sideways Look"</h1></header>
    <main>
      <div class="sky"><Sky/></div>
    </main>
  </div>
}
