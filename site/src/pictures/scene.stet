// The whole dungeon, in layers from the back wall forward.
import ../rules/game { Game }
import ../rules/light { lights }
import ./furniture { Furniture, Nameplates }
import ./scenery
import ./stalk { Stalk }

pub view Scene(game: Game) {
  live shining = lights(game.dungeon, game.plant)

  <scenery.Patterns/>
  <scenery.Sky/>
  <scenery.Stonework dungeon={game.dungeon}/>
  <scenery.Glow dungeon={game.dungeon} shining={@shining}/>
  <scenery.Fittings dungeon={game.dungeon}/>
  <Furniture level={game.level}/>
  <Stalk plant={game.plant}/>
  <Nameplates level={game.level}/>
  <scenery.Flames dungeon={game.dungeon} shining={@shining}/>
}
