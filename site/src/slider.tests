// What the page shows of a later day. The numbered cases are the ticket's.
import test_tabs { BrowserTab, css, open_blank_tab, open_tab }
import ./ahead { days }
import ./playing { aim_at, card, count_at, end_day, has_chores, has_torch, look_at, use_at }
import ./season { visit_untended }

with test_tabs

fn pieces(tab: BrowserTab) -> Int { tab.count(css(".piece")) }
fn tally_says(tab: BrowserTab, words: Str) -> Bool { tab.texts(css(".tally")) == [words] }
fn pale_pieces(tab: BrowserTab) -> Int { tab.count(css(".piece.pale")) }

// Where each drawn thing of some kinds is, and what the cards say.
fn morning(tab: BrowserTab) -> List<Text> {
  var found = tab.texts(css(".roster p"))
  for kind in [
    ".piece", ".piece.thick", ".piece.tied", ".tip", ".bud", ".hole", ".lamp.out", ".sconce",
    ".sconce.out", ".glow", ".forecast", ".trail.open", ".trail.shut", ".cross", ".figure",
    ".bubble", ".errand.walked", ".errand.missed", "li.due",
  ] {
    if tab.count(css(kind)) == 0 { continue }
    found.extend(tab.bounding_boxes(css(kind)).map(box => "{kind} {box.x.round()} {box.y.round()}"))
  }

  found.sorted()
}

test "case 1: day 6 of a new Root Cellar is what ending five days gives" {
  set_time_limit(120s)
  tab = open_tab("/")
  tab.set_reduced_motion(true)
  expect pale_pieces(tab) == 0 and tab.count(css(".tally")) == 0
  tab.press_in("Look ahead", "end")
  expect days(tab) == (1, 6) and pieces(tab) == 59 and pale_pieces(tab) == 44
  expect tab.count(css(".stems .pale")) == 44 and tab.count(css(".pale.thick.piece")) > 0
  expect count_at(tab, 6, 11, "") == 1 and count_at(tab, 18, 11, "") == 1
  expect tab.count(css(".lamp.out")) == 2
  expect tab.count(css(".hole[transform='translate(620 260)']")) == 1
  expect card(tab, "troll")[1] == "4 stems in the way" and tab.count(css(".cross")) == 4
  expect tally_says(tab, "3 missed by the end of day 6")
    and tab.count(css(".look-ahead .stars")) == 0
  expect tab.is_visible("Day 1 of 10") and has_chores(tab, 3) and tab.is_disabled("Undo")
  expect tab.stored(:local, "pruning-the-dungeon") is none
  foreseen = morning(tab)
  for _ in 0..5 { tab.click("End the day") }
  expect days(tab) == (6, 6) and morning(tab) == foreseen and pale_pieces(tab) == 0
}

test "cases 3 to 5: a tie and a torch are tried ahead, and the chosen day follows the season" {
  set_time_limit(120s)
  tab = open_tab("/")
  look_at(tab, 6)
  tab.click("Tie")
  aim_at(tab, 7, 11)
  expect pieces(tab) == 25 and tally_says(tab, "1 missed by the end of day 6, instead of 3")
  expect tab.count(css("[aria-label='Twine: 2 of 2 left']")) == 1 and has_chores(tab, 3)
  tab.press("enter")
  expect pieces(tab) == 25 and tally_says(tab, "1 missed by the end of day 6")
  use_at(tab, 16, 9)
  aim_at(tab, 12, 7)
  expect tally_says(tab, "0 missed by the end of day 6, instead of 1")
  expect card(tab, "knight")[1] == "The stem is too thin to climb"
  tab.press("enter")

  for _ in 0..4 { end_day(tab) }
  expect days(tab) == (5, 6)
  look_at(tab, 9)
  expect card(tab, "knight")[1] == "The way is open"
  look_at(tab, 10)
  expect card(tab, "knight") == ["Reached the treasury"]
  expect tally_says(tab, "0 missed by the end of day 10")
  expect tab.count(css(".look-ahead .earned")) == 3 and tab.count(css("nav .earned")) == 0

  tab.click("Undo")
  expect days(tab) == (4, 9)
  look_at(tab, 5)
  end_day(tab)
  expect days(tab) == (5, 5)
  tab.click("Undo")
  expect days(tab) == (4, 4)
  look_at(tab, 8)
  tab.reload()
  expect days(tab) == (4, 4) and tab.count(css("nav .earned")) == 0
}

test "an aimed cut still shows what it takes today, and what would grow back there is pale" {
  tab = open_tab("/")
  look_at(tab, 6)
  aim_at(tab, 7, 9)
  expect tab.count(css(".doomed")) == 3 and tab.count(css(".waking")) == 4
  expect pieces(tab) - pale_pieces(tab) == 12 and count_at(tab, 7, 11, ".pale") == 1
}

test "a refused move previews nothing" {
  tab = open_tab("/")
  look_at(tab, 6)
  aim_at(tab, 10, 11)
  expect tab.is_visible("The bean itself is too tough to cut.") and pale_pieces(tab) == 44
  expect pieces(tab) == 59 and tally_says(tab, "3 missed by the end of day 6")
  use_at(tab, 16, 9)
  aim_at(tab, 18, 8)
  expect tab.is_visible("A torch needs a bare patch of wall.") and has_torch(tab, 16, 9)
  expect pieces(tab) == 59 and tally_says(tab, "3 missed by the end of day 6")
}

test "an aimed move's morning, tally and stars are what making it and ending days gives" {
  set_time_limit(120s)
  (title, today, day, tool, cells) = each(
    ("The Root Cellar", 1, 5, "Cut", [(7, 9)].list()),
    ("The Root Cellar", 5, 10, "Move torch", [(6, 4), (20, 4)].list()),
    ("The Old Gaol", 7, 12, "Cut", [(9, 14)].list()),
    ("The Dragon's Keep", 2, 7, "Tie", [(18, 15)].list()),
  )
  tab = open_blank_tab()
  tab.set_reduced_motion(true)
  visit_untended(tab, title, today)
  look_at(tab, day)
  unaimed = morning(tab)
  tab.click(tool)
  for i, (x, y) in cells {
    if i > 0 { tab.press("enter") }
    aim_at(tab, x, y)
  }

  (foreseen, count) = (morning(tab), tab.texts(css(".tally"))[0])
  stars = tab.count(css(".look-ahead .earned"))
  expect foreseen != unaimed
  tab.press("enter")
  for _ in today..day { tab.click("End the day") }
  expect days(tab) == (day, day) and morning(tab) == foreseen
  tab.click("End the day")
  expect tab.count(css(".rating .earned")) == stars
  missed = if tab.is_visible("The season's end") {
    shares = tab.texts(css("dd"))[..2].map(share => share.words().filter_map(word => word.to_int()))
    shares.sum(share => share[1] - share[0])
  } else {
    tab.count(css(".errand.missed"))
  }

  expect count.starts_with("{missed} missed by the end of day {day}")
}
