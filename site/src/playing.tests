// What the page tests share: ways to open the page, to read it, and to play.
import json { Json }
import test_tabs { BrowserTab, css, open_blank_tab }
import ./rules/cell { Cell }
import ./rules/game { Move }

// Opening the page.

pub const phone = (390, 800)
pub const tablet = (1024, 768)
pub const laptop = (1280, 800)

// The tab is blank, so that a test can choose what to visit.
pub fn touch_screen(window: (Int, Int)) -> BrowserTab {
  tab = open_blank_tab()
  tab.add_touch_screen()
  tab.resize(window.0, window.1)
  tab
}

// The key and the layout are written out again here, since players' saves have them already.
const storage_key = "pruning-the-dungeon"

data SavedSeason { moves: List<Move>, best_stars: Int = 0 }
SavedSeason is Json

data SavedSeasons { title: Text, records: Map<Text, SavedSeason> }
SavedSeasons is Json

pub fn saved_text(tab: BrowserTab) -> Text? { tab.stored(:local, storage_key) }

// A page that's open takes this for another tab's doing.
pub fn save_text(tab: BrowserTab, text: Str?, is_heard: Bool = true) {
  tab.store(:local, storage_key, text, is_heard: is_heard)
}

fn untended(day: Int) -> List<Move> { List.filled(day - 1, Move.end_day) }

// Saves untended seasons, each on its day. The first is the one that's open.
pub fn save_seasons(tab: BrowserTab, days: [(Str, Int)]) {
  var seasons = SavedSeasons { title: days[0].0, records: Map() }
  for (title, day) in days {
    seasons.records[title] = SavedSeason { moves: untended(day) }
  }

  save_text(tab, json.encode(seasons))
}

pub fn visit_season(tab: BrowserTab, title: Str, moves: [Move], best_stars: Int = 0) {
  var seasons = SavedSeasons { title, records: Map() }
  seasons.records[title] = SavedSeason { moves, best_stars }
  save_text(tab, json.encode(seasons))
  tab.visit("/")
}

// Loads the page on a morning of a season in which the days have only been ended.
pub fn visit_untended(tab: BrowserTab, title: Str, day: Int) {
  visit_season(tab, title, untended(day))
}

// Loads a Root Cellar as it was saved before twine frayed, on day 5, with both tips tied on day 1.
pub fn visit_with_old_ties(tab: BrowserTab) {
  text = `{"title":"The Root Cellar","records":{"The Root Cellar":{"moves":[{"tie":{"x":7,"y":11}},{"tie":{"x":12,"y":11}},"end_day","end_day","end_day","end_day"],"best_stars":0}}}`
  save_text(tab, text)
  tab.visit("/")
}

// Reading it.

pub fn count_at(tab: BrowserTab, x: Int, y: Int, selector: Str) -> Int {
  tab.count(css("[data-cell='{x} {y}']{selector}"))
}

pub fn has_torch(tab: BrowserTab, x: Int, y: Int) -> Bool {
  tab.count(css(".sconce[transform='translate({x * 40 + 20} {y * 40 + 20})']")) > 0
}

pub fn has_chores(tab: BrowserTab, count: Int) -> Bool {
  tab.count(css("[aria-label='Chores: {count} of 3 left']")) == 1
}

pub fn has_twine(tab: BrowserTab, count: Int) -> Bool {
  tab.count(css("[aria-label^='Twine: {count} of']")) == 1
}

pub fn cursor(tab: BrowserTab) -> Cell {
  transform = tab.attribute(css(".cursor"), "transform") else panic("there's no cursor")
  numbers =
    transform[10..transform.size - 1].words().map(word => word.to_int() else panic("{word}"))
  Cell(numbers[0].floor_div(40), numbers[1].floor_div(40))
}

// Moves the cursor with the arrow keys.
pub fn aim_at(tab: BrowserTab, x: Int, y: Int) {
  tab.press_in(css("#board"), "up")
  from = cursor(tab)
  for _ in 0..(x - from.x).abs() {
    tab.press(if x < from.x { "left" } else { "right" })
  }

  for _ in 0..(y - from.y).abs() {
    tab.press(if y < from.y { "up" } else { "down" })
  }

  if cursor(tab) != Cell(x, y) { panic("the arrow keys can't reach ({x}, {y})") }
}

pub fn use_at(tab: BrowserTab, x: Int, y: Int) {
  aim_at(tab, x, y)
  tab.press("enter")
}

pub fn tap(tab: BrowserTab, x: Int, y: Int) {
  tab.finger_down(css("#board"), F64(x * 40 + 20), F64(y * 40 + 20))
  tab.finger_up()
}

pub fn end_day(tab: BrowserTab) {
  tab.click("End the day")
  tab.click("Skip ahead")
}

pub fn look_at(tab: BrowserTab, day: Int) { tab.type("Look ahead", "{day}") }

pub fn card(tab: BrowserTab, resident: Str) -> List<Text> {
  tab.texts(css("li[data-resident={resident}] p"))
}

// Makes each move with the page's own controls.
pub fn play_all(tab: BrowserTab, moves: [Move]) {
  for move in moves {
    match move {
      :cut(cell) => use_tool(tab, "Cut", [cell])
      :fraying_tie(cell) | :untie(cell) => use_tool(tab, "Tie", [cell])
      :tie(_) => panic("the page can't make a tie that lasts")
      :move_torch(from, to) => use_tool(tab, "Move torch", [from, to])
      :end_day => end_day(tab)
    }
  }
}

fn use_tool(tab: BrowserTab, tool: Str, cells: [Cell]) {
  tab.click(tool)
  for cell in cells { use_at(tab, cell.x, cell.y) }
}

// Whether the whole of each match is inside the window.
pub fn is_on_screen(tab: BrowserTab, target: Str, window: (Int, Int)) -> Bool {
  tab.bounding_boxes(target).all(
    box => box.x >= 0.0
      and box.x + box.width <= F64(window.0)
      and box.y >= 0.0
      and box.y + box.height <= F64(window.1)
  )
}
