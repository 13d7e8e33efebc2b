// Which game the page shows. It's today's, unless an evening is playing or a later day is chosen,
// and some parts of it are drawn as the move that's aimed at would leave them.
import ./ahead
import ./evening
import ./hand
import ./pictures/figures { Figure, figures }
import ./rules/foresight { Glimpse, glimpse }
import ./rules/plant { Plant }
import ./season

// Today, once the move that's aimed at is made.
live planned = hand.preview else season.game

// The later day that's on the screen, as that move would leave it. An evening always shows what
// really happens.
pub live foreseen: Glimpse? = match (ahead.day, hand.preview) {
  _ if evening.is_showing => none
  (some(day), some(after)) => glimpse(after, day)
  else => ahead.unaimed
}

pub live is_ahead = @foreseen is not none

// The morning that the cards describe.
pub live morning = @foreseen?.morning else evening.shown

// The picture has that morning too, except that a lifted torch is drawn where it would hang.
pub live scene = if hand.lifted is none or @is_ahead { @morning } else { @planned }

// On a later morning, the pieces that aren't in this beanstalk are pale.
pub live standing: Plant? = if @is_ahead { @planned.plant } else { none }

pub live folk: List<Figure> = if @is_ahead { figures(@morning) } else { evening.folk }

// The day whose trails and dashed shoots are drawn, which always follow the aim.
pub live plans = @foreseen
  else Glimpse { morning: @planned, next_morning: @planned.after(:end_day) else @planned }
