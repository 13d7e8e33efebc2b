// The residents, and the routes that they hope to take.
import ../rules/cell { Cell }
import ../rules/game { Game }
import ../rules/prospects { due_errands, prospect }
import ./figures { Figure }
import ./geometry { at, middle }
import ./sprites { Sprite }

pub view Folk(figures: [Figure]) {
  for figure in figures {
    <g class="figure" data-resident={figure.resident.name} transform={figure.point.translation()}>
      <g class.flipped={figure.faces_left} class.walking={figure.is_walking}>
        <Sprite resident={figure.resident}/>
      </g>
      if figure.is_waiting { <Bubble is_hungry={figure.resident.is_monster}/> }
    </g>
  }
}

view Bubble(is_hungry: Bool) {
  <g class="bubble" transform="translate(0 -45)">
    <path class="balloon" d="M-4 11a13 12 0 1 1 8 0l-4 6z"/>
    if is_hungry {
      <path class="bone" d="M0 0l-6 6"/>
      <ellipse class="meat" rx="6.5" ry="4.5" transform="translate(2 -3) rotate(-45)"/>
    } else {
      <path class="exclamation" d="M0-7v7M0 5.5v.1"/>
    }
  </g>
}

pub view Trail(route: [Cell], ...path) {
  <path class="trail" d="M{route.map(cell => middle(cell).coordinates()).join("L")}" .../>
}

// This evening's routes, with a cross on each stem that's in the way.
pub view Ways(game: Game) {
  for errand in due_errands(game) key errand.resident {
    <g class="way" data-resident={errand.resident.name}>
      match prospect(game, errand) {
        :open(route) => <Trail class="open" route={route}/>
        :blocked(route, crosses) => {
          <Trail class="shut" route={route}/>
          for cell in crosses key cell {
            <g class="cross" transform={at(cell)}>
              <circle cy="-10" r="8"/><path d="M-3-13l6 6m0-6l-6 6"/>
            </g>
          }
        }
        :too_thin(route) => <Trail class="shut" route={route}/>
        :no_way => {}
      }
    </g>
  }
}
