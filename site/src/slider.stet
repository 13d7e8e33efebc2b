// The control for looking ahead.
import ./ahead
import ./evening
import ./rules/foresight { farthest_day }

pub view LookAhead() {
  live today = evening.shown.day
  live farthest = farthest_day(evening.shown)
  live reading: Text = if ahead.day is some(day) { "Day {day}" } else { "Today" }

  <div class="look-ahead" class.later={ahead.day is not none}>
    <label for="look-ahead">"Look ahead"</label>
    <input
      id="look-ahead"
      type="range"
      min={@today}
      max={@farthest}
      value={ahead.slider_day}
      aria-valuetext={@reading}
      disabled={@farthest == @today}
      on.input={ahead.choose(value)}
    />
    <span class="reading" aria-hidden="true">{@reading}</span>
  </div>
}
