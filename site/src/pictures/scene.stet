// The whole dungeon, in layers from the back wall forward.
import ../rules/game { Game }
import ../rules/light { lights }
import ../rules/plant { Plant }
import ./furniture { Furniture, Nameplates }
import ./scenery
import ./stalk { Stalk }

// For a later morning, `standing` is the beanstalk that it grows from.
pub view Scene(game: Game, standing: Plant? = none) {
  live shining = lights(game.dungeon, game.plant)

  <scenery.Patterns/>
  <scenery.Sky/>
  <scenery.Stonework dungeon={game.dungeon}/>
  <scenery.Glow dungeon={game.dungeon} shining={@shining}/>
  <scenery.Fittings dungeon={game.dungeon}/>
  <Furniture level={game.level}/>
  <Stalk plant={game.plant} standing={standing}/>
  <Nameplates level={game.level}/>
  <scenery.Flames dungeon={game.dungeon} shining={@shining}/>
}
