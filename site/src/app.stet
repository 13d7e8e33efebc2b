import ./board { Board }
import ./hand
import ./roster { Roster }
import ./season
import ./toolbar { Toolbar }

view Page() {
  <div class="page dark">
    <header>
      <h1>"Pruning the Dungeon"</h1>
    </header>
    <main class="workplace">
      <Board/>
      <p class="advice" class.refused={hand.is_refused} role="status">{hand.advice}</p>
      <Toolbar/>
      <aside>
        <h2>"Day {season.game.day} of {season.game.level.days}"</h2>
        <Roster game={season.game}/>
      </aside>
    </main>
  </div>
}
