// The end of a season: the cutaway, a slider that runs through its days, and the verdict.
import icons { Icon }
import extra/zoomable { Zoomable }
import ./controls
import ./masthead { Stars }
import ./pictures/plate { Plate }
import ./rules/game { Game }
import ./rules/levels { levels }
import ./rules/survey { Survey, sights }
import ./season

table verdict(stars: Int) -> Str {
  3    => "Nobody went without"
  2    => "A few grumbles"
  1    => "More jungle than dungeon"
  else => "The beanstalk's dungeon now"
}

fn moment(morning: Int, days: Int) -> Text {
  if morning < days { return "Day {morning + 1}" }
  if morning == days {
    "The season's end"
  } else {
    "{(morning - days).with_noun("night")} after you left"
  }
}

pub view Cutaway() {
  var morning = season.level.days
  live survey = Survey(season.level, season.moves)
  live shown = @survey.mornings[@morning]
  live last = @survey.mornings.size - 1

  action run_through(from: Int, to: Int) {
    restart if running

    @morning = from
    while @morning < to {
      await sleep(650ms)
      @morning += 1
    }
  }

  <main class="cutaway light">
    <div class="frame">
      <Zoomable label="Cutaway" fills={true}>
        <Plate game={@shown} sights={sights(@shown)}/>
      </Zoomable>
    </div>
    <div class="timeline">
      <button on.click={run_through(0, season.level.days)}>
        <Icon name={icons.play}/>"Replay the season"
      </button>
      <label>
        <span class="moment">{moment(@morning, season.level.days)}</span>
        <input
          type="range"
          aria-label="Time"
          min="0"
          max={@last}
          value={edit @morning}
          on.input={run_through.stop()}
        />
      </label>
      <button on.click={run_through(season.level.days, @last)}>
        <Icon name={icons.sprout}/>"Let it run wild"
      </button>
    </div>
    <aside>
      <Verdict game={season.game} survey={@survey}/>
      <Key game={@shown}/>
      <Onward/>
    </aside>
  </main>
}

view Verdict(game: Game, survey: Survey) {
  <hgroup>
    <p>"{game.level.title}, after {game.level.days} days"</p>
    <h2 tabindex="-1" autofocus>{verdict(game.stars())}</h2>
    <p class="rating"><Stars count={game.stars()}/></p>
  </hgroup>
  <dl>
    <dt>"Meals eaten"</dt>
    <dd>{errands_run(game, of_monsters: true)}</dd>
    <dt>"Visitors let through"</dt>
    <dd>{errands_run(game, of_monsters: false)}</dd>
    <dt>"Cuts made"</dt>
    <dd>{survey.cuts}</dd>
    <dt>"Pieces cut off"</dt>
    <dd>{survey.pieces_cut}</dd>
    <dt>"Buds woken by cuts"</dt>
    <dd>{survey.buds_woken}</dd>
  </dl>
}

fn errands_run(game: Game, of_monsters: Bool) -> Text {
  var walked = 0, total = 0
  for i, errand in game.level.errands {
    if errand.resident.is_monster != of_monsters { continue }
    total += 1
    if game.outcomes[i] is :walked(_, _) { walked += 1 }
  }

  "{walked} of {total}"
}

view Key(game: Game) {
  <section>
    <h3>"A beanstalk of {game.plant.pieces.size} pieces"</h3>
    <ul>
      for sight in sights(game) {
        <li><b>{sight.letter}</b><span>{sight.caption}</span></li>
      }
    </ul>
  </section>
}

view Onward() {
  <div class="onward">
    if levels.get(season.level_index + 1) is some(next) {
      <button class="primary" on.click={controls.open(next)}>"On to {next.title}"</button>
    }
    <button on.click={await controls.start_over()}>"Play again"</button>
    <button on.click={controls.undo()}>"Back to the last day"</button>
  </div>
}
