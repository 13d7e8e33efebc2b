import widgets/dialog
import ./board { Board }
import ./evening
import ./hand
import ./masthead { Masthead }
import ./roster { Roster }
import ./rules/advice { news }
import ./toolbar { Toolbar }

view Page() {
  <div class="page dark">
    <Masthead/>
    <main class="workplace">
      <Board key={evening.shown.level.title}/>
      <p class="advice" class.refused={hand.is_refused} role="status">{hand.advice}</p>
      <Toolbar/>
      <aside>
        <h2>"Day {evening.shown.day} of {evening.shown.level.days}"</h2>
        <Roster game={evening.shown}/>
        <p class="news">
          if evening.shown.day == 1 { {evening.shown.level.story} } else { {news(evening.shown)} }
        </p>
      </aside>
    </main>
    <dialog.ConfirmDialog/>
  </div>
}
