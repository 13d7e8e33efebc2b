// A card for each resident: where they need to go, by when, and whether they can.
import ./pictures/sprites { Sprite }
import ./rules/errands { Errand, Outcome, Resident }
import ./rules/game { Game }
import ./rules/prospects { Prospect, cast, errands_of, next_errand, prospect }

pub view Roster(game: Game, is_ahead: Bool) {
  <ul class="roster" class.ahead={is_ahead} aria-label="Residents">
    for resident in cast(game) key resident {
      <Card game={game} resident={resident} is_ahead={is_ahead}/>
    }
  </ul>
}

view Card(game: Game, resident: Resident, is_ahead: Bool) {
  live next = next_errand(game, resident)

  <li data-resident={resident.name} class.due={@next?.is_due(game.day) else false}>
    <svg viewBox="-28 -31 56 56" aria-hidden="true"><Sprite resident={resident}/></svg>
    <div>
      <h3>{resident.title}</h3>
      if @next is some(errand) {
        outlook = prospect(game, errand)
        <p>{appointment(errand, game.day, is_ahead)}</p>
        <p class="prospect" class.open={outlook is :open(_)}>{describe(outlook)}</p>
      } else {
        <p>{summary(game, resident)}</p>
      }
    </div>
    <Calendar game={game} resident={resident}/>
  </li>
}

fn appointment(errand: Errand, day: Int, is_ahead: Bool) -> Text {
  when = if day == errand.last_day {
    if is_ahead { "day {day} or never" } else { "today or never" }
  } else if errand.is_due(day) {
    "by day {errand.last_day}"
  } else {
    "days {errand.first_day} to {errand.last_day}"
  }

  "To the {errand.to.name}, {when}"
}

fn describe(outlook: Prospect) -> Text {
  match outlook {
    :open(_) => "The way is open"
    :blocked(_, crosses) => "{crosses.size.with_noun("stem")} in the way"
    :too_thin(_) => "The stem is too thin to climb"
    :no_way => "Needs a stem through a crack or hole"
  }
}

// How it went for a resident who has no errands left.
fn summary(game: Game, resident: Resident) -> Text {
  indexes = errands_of(game, resident)
  walked = indexes.count(i => game.outcomes[i] is :walked(_, _))
  if resident.is_monster { return "Ate {walked} of {indexes.size} meals" }
  place = game.level.errands[indexes[0]].to.name
  if walked > 0 { "Reached the {place}" } else { "Never reached the {place}" }
}

// The season from left to right, with a bar for the days of each errand.
view Calendar(game: Game, resident: Resident) {
  <svg
    class="calendar"
    viewBox="0 0 {game.level.days * 10} 10"
    preserveAspectRatio="none"
    aria-hidden="true"
  >
    <rect class="season" y="4" width={game.level.days * 10} height="2"/>
    for i in errands_of(game, resident) {
      errand = game.level.errands[i]
      <rect
        class="errand {state(game.outcomes[i])}"
        x={errand.first_day * 10 - 9}
        y="2"
        width={(errand.last_day - errand.first_day) * 10 + 8}
        height="6"
      />
    }
    <rect class="today" x={F64(game.day) * 10.0 - 5.5} width="1" height="10"/>
  </svg>
}

fn state(outcome: Outcome) -> Literal {
  match outcome {
    :waiting => "waiting"
    :walked(_, _) => "walked"
    :missed => "missed"
  }
}
