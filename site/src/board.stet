// Draws the dungeon as something to point at. pointer.stet and keys.stet take its events.
import icons { Icon }
import ./evening
import ./hand
import ./keys
import ./pictured
import ./pictures/folk { Folk, Ways }
import ./pictures/geometry { at }
import ./pictures/previews { CutPreview, Forecast, HeldBuds, LiftedTorch }
import ./pictures/scene { Scene }
import ./pictures/stalk { Clippings }
import ./pictures/tags { KnotTags }
import ./pointer
import ./season
import ./sky
import ./viewport

pub view Board() {
  // A dungeon opens with no sky. On a phone it's scrolled to its middle, where the beanstalk
  // starts.
  task open {
    sky.hide()
    await next_draw()
    Window.scroll("stage", max((viewport.least_pixels - Window.size().0) / 2, 0), 0)
  }

  <div class="frame" class.ahead={pictured.is_ahead}>
    <div id="stage" class="stage" style.--least-width="{viewport.least_pixels}px">
      <svg
        id="board"
        class.usable={hand.intent is not none and not hand.is_refused}
        viewBox={viewport.view_box}
        preserveAspectRatio={viewport.alignment}
        role="application"
        aria-label="The dungeon"
        aria-description="Aim with the arrow keys, and press Enter to use your tool."
        tabindex="0"
        on.pointerdown={pointer.begin_press(event)}
        on.pointermove={pointer.move(event)}
        on.pointerup={pointer.end_press(event)}
        on.pointercancel={pointer.cancel_press(event)}
        on.pointerleave={pointer.leave(event)}
        on.keydown={keys.press_on_board(event)}
      >
        <Scene game={pictured.scene} standing={pictured.standing}/>
        <Clippings fallen={hand.clippings}/>
        <Folk figures={pictured.folk}/>
        if not evening.is_showing { <Plans/> }
        <KnotTags plant={pictured.scene.plant} shows_sky={sky.is_whole}/>
        if hand.cursor is some(cell) {
          <path
            id="cursor"
            class="cursor"
            transform={at(cell)}
            d="M-19-10v-9h9M10-19h9v9M19 10v9h-9M-10 19h-9v-9"
          />
        }
      </svg>
      <div class="edges" role="img" aria-label="The picture scrolls sideways">
        <div class="more left"><Icon name={icons.chevrons_left}/></div>
        <div class="more right"><Icon name={icons.chevrons_right}/></div>
      </div>
    </div>
    if pictured.is_ahead {
      <p class="looking">"Looking at day {pictured.morning.day}"</p>
    }
  </div>
}

// What the pictured day's evening and night will bring, if the move that's aimed at is made.
view Plans() {
  <Forecast game={pictured.plans.morning} tomorrow={pictured.plans.next_morning}/>
  <Ways game={pictured.plans.morning}/>
  if hand.preview is some(after) {
    match hand.move {
      some(:cut(_)) => <CutPreview before={season.game} after={after}/>
      some(:fraying_tie(cell)) if after.plant.tips.has(cell) => <HeldBuds
        plant={after.plant}
        tip={cell}
      />
      else => {}
    }
  }

  if hand.lifted is some(cell) { <LiftedTorch cell={cell}/> }
}
