// The control for looking ahead, and the tally of what would be missed.
import ./ahead
import ./evening
import ./masthead { Stars }
import ./pictured
import ./rules/foresight { farthest_day, tally }

pub view LookAhead() {
  live today = evening.shown.day
  live farthest = farthest_day(evening.shown)
  live reading: Text = if ahead.day is some(day) { "Day {day}" } else { "Today" }

  <div class="look-ahead" class.later={ahead.day is not none}>
    <label for="look-ahead">"Look ahead"</label>
    <input
      id="look-ahead"
      type="range"
      min={@today}
      max={@farthest}
      value={ahead.slider_day}
      aria-valuetext={@reading}
      disabled={@farthest == @today}
      on.input={ahead.choose(value)}
    />
    <span class="reading" aria-hidden="true">{@reading}</span>
    <p aria-live="polite">
      if pictured.foreseen is some(seen) and ahead.unaimed is some(unaimed) {
        <span class="tally">{tally(seen, unaimed)}</span>
        if seen.next_morning.is_over() { " " <Stars count={seen.next_morning.stars()}/> }
      } else if @farthest == @today {
        <span class="muted">"This is the season's last day."</span>
      } else if ahead.day is none {
        <span class="muted">"Slide to see the days to come."</span>
      }
    </p>
  </div>
}
