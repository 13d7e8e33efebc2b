import ./board { Board }
import ./roster { Roster }
import ./season
import ./toolbar { Toolbar }

view Page() {
  <div class="page dark">
    <header>
      <h1>"Pruning the Dungeon"</h1>
    </header>
    <main class="workplace">
      <Board/>
      <Toolbar/>
      <aside>
        <h2>"Day {season.game.day} of {season.game.level.days}"</h2>
        <Roster game={season.game}/>
      </aside>
    </main>
  </div>
}
