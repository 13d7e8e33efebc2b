import ./pictures/geometry { unit }
import ./pictures/scene { Scene }
import ./rules/game { Game }
import ./rules/levels { levels }

var game = Game(levels[0])

view Page() {
  <main class="dark">
    <svg
      viewBox="0 0 {@game.dungeon.width() * unit} {@game.dungeon.height() * unit}"
      role="img"
      aria-label="The dungeon"
    >
      <Scene game={@game}/>
    </svg>
  </main>
}
