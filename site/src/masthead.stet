// The top of the page, with the choice of dungeons.
import icons { Icon }
import ./controls
import ./keys
import ./rules/levels { levels }
import ./season

pub view Masthead() {
  <header>
    <h1>"Pruning the Dungeon"</h1>
    <nav aria-label="Dungeons">
      for index, level in levels key index {
        <button
          class="ghost"
          aria-label={level.title}
          aria-pressed={index == season.level_index}
          on.click={controls.open(level)}
        >
          {level.title}
          <Stars count={season.best_stars(level)}/>
        </button>
      }
    </nav>
    <div class="extras">
      <button on.click={keys.show_help(true)}>
        <Icon name={icons.book_open}/>
        <span>"How to play"</span>
      </button>
      <button
        class="ghost"
        disabled={season.moves.is_empty()}
        on.click={await controls.start_over()}
      >
        <Icon name={icons.rotate_ccw}/>
        <span>"Start over"</span>
      </button>
    </div>
  </header>
}

// They differ in shape, since a high-contrast theme gives them all one color.
pub view Stars(count: Int) {
  <span class="stars" role="img" aria-label="{count} of 3 stars">
    for i in 0..3 {
      if i < count { <span class="earned">"★"</span> } else { <span>"☆"</span> }
    }
  </span>
}
