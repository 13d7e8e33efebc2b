import icons { Icon }
import ./controls
import ./evening
import ./hand
import ./rules/game { chores_a_day }
import ./rules/tools { Tool }
import ./season
import ./stray_clicks

fn icon_for(tool: Tool) -> icons.Drawing {
  match tool {
    :shears => icons.scissors
    :twine => icons.spool
    :torch => icons.flame
  }
}

pub view Toolbar() {
  <div class="toolbar">
    <div class="segmented" role="group" aria-label="Tool">
      for tool in Tool.all {
        <button aria-pressed={hand.tool == tool} on.click={hand.choose(tool)}>
          <Icon name={icon_for(tool)}/>
          {tool.label}
        </button>
      }
    </div>
    <Supply name="Chores" left={evening.shown.chores} total={chores_a_day}/>
    <Supply name="Twine" left={evening.shown.spare_twine()} total={season.game.level.twine}/>
    <div class="turn">
      <button class="ghost" disabled={season.moves.is_empty()} on.click={controls.undo()}>
        <Icon name={icons.undo_2}/>
        "Undo"
      </button>
      <button
        class="primary"
        on.click={if not stray_clicks.is_second_click(event) { controls.end_day() }}
      >
        <Icon name={icons.moon}/>
        "End the day"
      </button>
    </div>
  </div>
}

view Supply(name: Str, left: Int, total: Int) {
  <div class="supply" role="img" aria-label="{name}: {left} of {total} left">
    <span>{name}</span>
    for i in 0..total { <i class.full={i < left}></i> }
  </div>
}
