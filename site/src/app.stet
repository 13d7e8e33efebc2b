import widgets/dialog
import ./board { Board }
import ./cutaway { Cutaway }
import ./evening
import ./hand
import ./help { Help }
import ./keys
import ./masthead { Masthead }
import ./pictured
import ./roster { Roster }
import ./rules/advice { morning_news }
import ./season
import ./skip { SkipAhead }
import ./sky { SkyButton }
import ./slider { LookAhead }
import ./stray_clicks
import ./toolbar { Toolbar }

// A season's moves can't be brought back, so they're forgotten only when the player has said yes.
// The second claim keeps anything else from writing over them.
claim before season.start_over(_) { dialog.confirm returned true }
claim never uses Storage.set except [season.open, season.play, season.undo, season.start_over]

// Longer advice is set smaller, since its box can't grow without moving the picture or a control.
const usual_advice_size = 140

view Page() {
  live is_over = evening.shown.is_over()

  // A task also follows the keys and other tabs. It overrules the scroll to the verdict's focus.
  task show_new_picture {
    restart on @is_over, season.level_index

    Window.scroll("html", 0, 0)
  }

  <div class="page dark" on.keydown={keys.press(event)} on.mousedown={stray_clicks.watch(event)}>
    <Masthead/>
    if @is_over {
      <Cutaway key={season.level_index}/>
    } else {
      <Workplace key={season.level_index}/>
    }
    <stray_clicks.Shield/>
    if keys.shows_help { <Help on.close={keys.show_help(false)}/> }
    <dialog.ConfirmDialog/>
  </div>
}

view Workplace() {
  live today = evening.shown

  <main class="workplace">
    <Board/>
    <div class="caption" class.evening={evening.is_showing}>
      <p
        class="advice"
        class.refused={hand.is_refused}
        class.long={hand.advice.size > usual_advice_size}
        role="status"
      >
        {hand.advice}
        if hand.preview is not none and hand.is_shown {
          <b class="touch-only">" Tap again to do it."</b>
        }
      </p>
      if evening.is_showing { <SkipAhead/> }
    </div>
    <Toolbar/>
    <aside>
      <div class="day">
        <h2>"Day {@today.day} of {@today.level.days}"</h2>
        <SkyButton/>
      </div>
      <LookAhead/>
      <div class="residents">
        <Roster game={pictured.morning} is_ahead={pictured.is_ahead}/>
        <p class="news">
          {if @today.day == 1 { @today.level.story } else { morning_news(@today) }}
        </p>
      </div>
    </aside>
  </main>
}
