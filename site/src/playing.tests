// What the page tests share: ways to open the page, to read it, and to play.
import json { Json }
import test_tabs { BrowserTab, css, open_blank_tab }
import ./rules/cell { Cell }
import ./rules/game { Move }

// Opening the page.

pub const phone = (390, 800)
pub const tablet = (1024, 768)
pub const laptop = (1280, 800)

// The tab is blank, so that a test can choose what to visit.
pub fn touch_screen(window: (Int, Int)) -> BrowserTab {
  tab = open_blank_tab()
  tab.add_touch_screen()
  tab.resize(window.0, window.1)
  tab
}

// The key and the layout are written out again here, since players' saves have them already.
const storage_key = "pruning-the-dungeon"

data SavedSeason { moves: List<Move>, best_stars: Int = 0 }
SavedSeason is Json

data SavedSeasons { title: Text, records: Map<Text, SavedSeason> }
SavedSeasons is Json

pub fn saved_text(tab: BrowserTab) -> Text? { tab.stored(:local, storage_key) }

// A page that's open takes this for another tab's doing.
pub fn save_text(tab: BrowserTab, text: Str?, is_heard: Bool = true) {
  tab.store(:local, storage_key, text, is_heard: is_heard)
}

fn untended(day: Int) -> List<Move> { List.filled(day - 1, Move.end_day) }

// Saves untended seasons, each on its day. The first is the one that's open.
pub fn save_seasons(tab: BrowserTab, days: [(Str, Int)]) {
  var seasons = SavedSeasons { title: days[0].0, records: Map() }
  for (title, day) in days {
    seasons.records[title] = SavedSeason { moves: untended(day) }
  }

  save_text(tab, json.encode(seasons))
}

pub fn visit_season(tab: BrowserTab, title: Str, moves: [Move], best_stars: Int = 0) {
  var seasons = SavedSeasons { title, records: Map() }
  seasons.records[title] = SavedSeason { moves, best_stars }
  save_text(tab, json.encode(seasons))
  tab.visit("/")
}

// Loads the page on a morning of a season in which the days have only been ended.
pub fn visit_untended(tab: BrowserTab, title: Str, day: Int) {
  visit_season(tab, title, untended(day))
}

// Loads a Root Cellar as it was saved before twine frayed, on day 5, with both tips tied on day 1.
pub fn visit_with_old_ties(tab: BrowserTab) {
  text = `{"title":"The Root Cellar","records":{"The Root Cellar":{"moves":[{"tie":{"x":7,"y":11}},{"tie":{"x":12,"y":11}},"end_day","end_day","end_day","end_day"],"best_stars":0}}}`
  save_text(tab, text)
  tab.visit("/")
}

// Reading it.

// The width of a cell, in the picture's own units.
const cell_size = 40

// A point of the picture, given from the middle of a cell.
pub fn spot(x: Int, y: Int, across: F64 = 0.0, down: F64 = 0.0) -> (F64, F64) {
  ((F64(x) + 0.5) * F64(cell_size) + across, (F64(y) + 0.5) * F64(cell_size) + down)
}

// The transform of something that's drawn in the middle of a cell.
pub fn placed_at(x: Int, y: Int) -> Text { "translate({spot(x, y).0} {spot(x, y).1})" }

// The point of the picture at which something is drawn.
pub fn position(tab: BrowserTab, selector: Str) -> (F64, F64) {
  transform = tab.attribute(css(selector), "transform") else panic("{selector} isn't placed")
  numbers = transform["translate(".size..transform.size - 1].words()
    .map(word => word.to_float() else panic("{word} isn't a number"))
  (numbers[0], numbers[1])
}

pub fn cursor(tab: BrowserTab) -> Cell {
  (across, down) = position(tab, ".cursor")
  Cell(cell_number(across), cell_number(down))
}

fn cell_number(distance: F64) -> Int {
  (distance / F64(cell_size)).floor().to_int() else panic("{distance} is off the picture")
}

pub fn view_box(tab: BrowserTab) -> Text? { tab.attribute(css("#board"), "viewBox") }
pub fn pieces(tab: BrowserTab) -> Int { tab.count(css(".piece")) }
pub fn pale_pieces(tab: BrowserTab) -> Int { tab.count(css(".piece.pale")) }

pub fn count_at(tab: BrowserTab, x: Int, y: Int, selector: Str) -> Int {
  tab.count(css("[data-cell='{x} {y}']{selector}"))
}

pub fn has_torch(tab: BrowserTab, x: Int, y: Int) -> Bool {
  tab.count(css(".sconce[transform='{placed_at(x, y)}']")) > 0
}

pub fn has_chores(tab: BrowserTab, count: Int) -> Bool {
  tab.count(css("[aria-label='Chores: {count} of 3 left']")) == 1
}

// This is for the first two dungeons, which have two lengths each.
pub fn has_twine(tab: BrowserTab, count: Int) -> Bool {
  tab.count(css("[aria-label='Twine: {count} of 2 left']")) == 1
}

// The advice under the picture.
pub fn said(tab: BrowserTab) -> Text { line(tab, ".advice") }
pub fn news(tab: BrowserTab) -> Text { line(tab, ".news") }
pub fn tally_line(tab: BrowserTab) -> Text { line(tab, ".tally") }

fn line(tab: BrowserTab, selector: Str) -> Text {
  [text] = tab.texts(css(selector)) else panic("there should be just one {selector}")
  text
}

pub fn card(tab: BrowserTab, resident: Str) -> List<Text> {
  tab.texts(css("li[data-resident={resident}] p"))
}

// Today, and the day that the slider is at. The page has to say so just if they differ.
pub fn days(tab: BrowserTab) -> (Int, Int) {
  today = tab.texts(css("h2"))[0].words().list()[1].to_int() else panic("there's no day")
  slider = tab.value("Look ahead").to_int() else panic("the slider has no value")
  label: List<Text> = if slider == today { [] } else { ["Looking at day {slider}"] }
  if tab.texts(css(".looking")) != label { panic("the page doesn't say {label.join("")}") }
  (today, slider)
}

// Whether the whole of each match is inside the window.
pub fn is_on_screen(tab: BrowserTab, target: Str, window: (Int, Int)) -> Bool {
  tab.bounding_boxes(target).all(
    box => box.x >= 0.0
      and box.x + box.width <= F64(window.0)
      and box.y >= 0.0
      and box.y + box.height <= F64(window.1)
  )
}

// The picture, and the controls that go with it.
pub const play_area = ".stage, .toolbar button, .supply, .look-ahead input"

pub fn fits_phone(tab: BrowserTab) -> Bool {
  is_on_screen(tab, css("h1, {play_area}, .look-ahead p > span"), phone)
}

// Playing with a mouse.

pub fn point(tab: BrowserTab, x: Int, y: Int, across: F64 = 0.0, down: F64 = 0.0) {
  place = spot(x, y, across, down)
  tab.point_at(css("#board"), place.0, place.1)
}

pub fn click_here(tab: BrowserTab) {
  tab.pointer_down()
  tab.pointer_up()
}

pub fn click(tab: BrowserTab, x: Int, y: Int, across: F64 = 0.0, down: F64 = 0.0) {
  point(tab, x, y, across, down)
  click_here(tab)
}

pub fn drag(tab: BrowserTab, from: (Int, Int), to: (Int, Int)) {
  point(tab, from.0, from.1)
  tab.pointer_down()
  point(tab, to.0, to.1)
  tab.pointer_up()
}

// Playing with a finger.

// The finger stays down.
pub fn touch(tab: BrowserTab, place: (F64, F64), finger: Int = 1) {
  tab.finger_down(css("#board"), place.0, place.1, finger: finger)
}

pub fn tap(tab: BrowserTab, x: Int, y: Int, across: F64 = 0.0, down: F64 = 0.0) {
  touch(tab, spot(x, y, across, down))
  tab.finger_up()
}

// Touches a point of the picture, and slides some way before lifting.
pub fn slide(tab: BrowserTab, from: (F64, F64), across: F64, down: F64) {
  touch(tab, from)
  tab.finger_move(css("#board"), from.0 + across, from.1 + down)
  tab.finger_up()
}

// Playing with the keys and the controls.

// Moves the cursor with the arrow keys.
pub fn aim_at(tab: BrowserTab, x: Int, y: Int) {
  tab.press_in(css("#board"), "up")
  from = cursor(tab)
  for _ in 0..(x - from.x).abs() {
    tab.press(if x < from.x { "left" } else { "right" })
  }

  for _ in 0..(y - from.y).abs() {
    tab.press(if y < from.y { "up" } else { "down" })
  }

  if cursor(tab) != Cell(x, y) { panic("the arrow keys can't reach ({x}, {y})") }
}

pub fn use_at(tab: BrowserTab, x: Int, y: Int) {
  aim_at(tab, x, y)
  tab.press("enter")
}

pub fn end_day(tab: BrowserTab) {
  tab.click("End the day")
  tab.click("Skip ahead")
}

pub fn look_at(tab: BrowserTab, day: Int) { tab.type("Look ahead", "{day}") }

// Makes each move with the page's own controls.
pub fn play_all(tab: BrowserTab, moves: [Move]) {
  for move in moves {
    match move {
      :cut(cell) => use_tool(tab, "Cut", [cell])
      :fraying_tie(cell) | :untie(cell) => use_tool(tab, "Tie", [cell])
      :tie(_) => panic("the page can't make a tie that lasts")
      :move_torch(from, to) => use_tool(tab, "Move torch", [from, to])
      :end_day => end_day(tab)
    }
  }
}

fn use_tool(tab: BrowserTab, tool: Str, cells: [Cell]) {
  tab.click(tool)
  for cell in cells { use_at(tab, cell.x, cell.y) }
}

pub fn scroll_to_foot(tab: BrowserTab) { tab.scroll_by(css("h1"), 0.0, 5000.0) }
