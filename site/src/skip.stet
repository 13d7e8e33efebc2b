// Skip ahead, which hurries the evening on to the morning.
import icons { Icon }
import ./evening

pub view SkipAhead() {
  <button id="skip-ahead" on.click={evening.skip()}>
    <Icon name={icons.fast_forward}/>
    "Skip ahead"
  </button>
}
