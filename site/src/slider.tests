// What the page shows of a later day. The numbered cases are the ticket's.
import test_tabs { BrowserTab, css, open_tab }
import ./ahead { days }
import ./playing { card, count_at, end_day, has_chores, look_at }

with test_tabs

fn pieces(tab: BrowserTab) -> Int { tab.count(css(".piece")) }
fn pale_pieces(tab: BrowserTab) -> Int { tab.count(css(".piece.pale")) }

// Where each drawn thing of some kinds is, and what the cards say.
fn morning(tab: BrowserTab) -> List<Text> {
  var found = tab.texts(css(".roster p"))
  for kind in [
    ".piece", ".piece.thick", ".piece.tied", ".tip", ".bud", ".hole", ".lamp.out", ".sconce",
    ".sconce.out", ".glow", ".forecast", ".trail.open", ".trail.shut", ".cross", ".figure",
    ".bubble", ".errand.walked", ".errand.missed", "li.due",
  ] {
    if tab.count(css(kind)) == 0 { continue }
    found.extend(tab.bounding_boxes(css(kind)).map(box => "{kind} {box.x.round()} {box.y.round()}"))
  }

  found.sorted()
}

test "case 1: day 6 of a new Root Cellar is what ending five days gives" {
  set_time_limit(120s)
  tab = open_tab("/")
  tab.set_reduced_motion(true)
  expect pale_pieces(tab) == 0
  tab.press_in("Look ahead", "end")
  expect days(tab) == (1, 6) and pieces(tab) == 59 and pale_pieces(tab) == 44
  expect tab.count(css(".stems .pale")) == 44 and tab.count(css(".pale.thick.piece")) > 0
  expect count_at(tab, 6, 11, "") == 1 and count_at(tab, 18, 11, "") == 1
  expect tab.count(css(".lamp.out")) == 2
  expect tab.count(css(".hole[transform='translate(620 260)']")) == 1
  expect card(tab, "troll")[1] == "4 stems in the way" and tab.count(css(".cross")) == 4
  expect tab.is_visible("Day 1 of 10") and has_chores(tab, 3) and tab.is_disabled("Undo")
  expect tab.stored(:local, "pruning-the-dungeon") is none
  foreseen = morning(tab)
  for _ in 0..5 { tab.click("End the day") }
  expect days(tab) == (6, 6) and morning(tab) == foreseen and pale_pieces(tab) == 0
}
