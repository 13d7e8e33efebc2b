// Skip ahead, which may be gone by the time that it's clicked.
import icons { Icon }
import ./evening

pub view SkipAhead() {
  <button id="skip-ahead" on.click={evening.skip()}>
    <Icon name={icons.fast_forward}/>
    "Skip ahead"
  </button>
}

// Takes a late click, whatever has come to that part of the window since the button went.
pub view LateClickShield() {
  if evening.skip_was_at is some(place) {
    <div
      class="shield"
      style.left="{place.x}px"
      style.top="{place.y}px"
      style.width="{place.width}px"
      style.height="{place.height}px"
    ></div>
  }
}
