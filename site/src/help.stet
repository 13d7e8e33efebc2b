// How to play.
import widgets/dialog
import widgets/shortcuts
import ./keys { commands }
import ./pictures/scenery { Torch }
import ./pictures/stalk { Stalk }
import ./rules/cell { Cell }
import ./rules/foresight { days_ahead }
import ./rules/game { chores_a_day }
import ./rules/plant { Plant, thick_girth, tie_nights, tip_reach }

// A stem that's long enough to show everything that a stem can have.
fn specimen() -> Plant {
  rows = [1, 0, 0, 0, 1, 1, 1, 0, 0, 0, 1, 1]
  var plant = Plant([Cell(0, rows[0])])
  for x in 1..rows.size {
    plant.extend(Cell(x - 1, rows[x - 1]), Cell(x, rows[x]))
    plant.wake_buds()
  }

  plant
}

const labels = [
  (20, 108, "bean"), (120, 66, "thick stem"), (260, 102, "sleeping bud"), (350, 66, "green stem"),
  (468, 102, "tip"),
]

pub view Help(on.close) {
  <dialog.Dialog class="help" aria-label="How to play" on.close={on.close()}>
    <h2 tabindex="-1" autofocus>"How to play"</h2>
    <p>
      "Get every monster to the larder and every visitor to where they're going. Green stems block their way. You have {chores_a_day} chores a day. In the evening, whoever has an open way takes it, and at night every shoot grows two pieces."
    </p>
    <svg viewBox="-20 -16 600 134" role="img" aria-label="A beanstalk, from its bean to its tip">
      <Stalk plant={specimen()}/>
      <Torch cell={Cell(13, 1)} is_lit={true}/>
      for (x, y, label) in labels key x { <text x={x} y={y}>{label}</text> }
    </svg>
    <div class="topics">
      <Topic title="Cut">
        "A tip keeps the buds asleep for {tip_reach} pieces below it. A cut takes everything beyond it, leaves a bud on the stump, and wakes every bud that's no longer held. A thick stem takes two chores."
      </Topic>
      <Topic title="Tie">
        "A tied tip stops growing, but still holds back its buds. Residents can squeeze past a tied stem, except in a doorway: any stem there jams the door. A new tie lasts {tie_nights} nights, and its knot counts them down. Then it frays, and you have the twine back to tie again. A knot that shows ∞ was tied before twine frayed, and never will."
      </Topic>
      <Topic title="Lure">
        "Shoots bend toward the brightest light they can see, and every door has a lantern. Move a torch to tempt them away. A stem that reaches a light smothers it."
      </Topic>
      <Topic title="Climb">
        "Lead a shoot up to a cracked slab, and it breaks through. A stem is thick enough to climb once {thick_girth} pieces have grown beyond it."
      </Topic>
    </div>
    <p>
      <b>"Look ahead"</b>
      " shows a morning up to {days_ahead} days on, as it would be if you only ended days, and counts the errands that you'd miss. Pale stems haven't grown yet. Your tools still work on today's stems, so aim at a move to see how it would turn out. Use the slider, or keep your aim and press the comma key for a day earlier and the full stop for a day later."
    </p>
    <details>
      <summary>"Keys"</summary>
      <p>"On the picture, the arrow keys aim and Enter uses your tool."</p>
      <shortcuts.Sheet commands={commands}/>
    </details>
    <button class="primary" on.click={on.close()}>"Back to the dungeon"</button>
  </dialog.Dialog>
}

view Topic(title: Str, children: view()) {
  <div><h3>{title}</h3><p>children()</p></div>
}
