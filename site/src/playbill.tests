import test_tabs { BrowserTab, css, wait }
import ./helpers { click_at, open_hall, take_stage, text_of }

with test_tabs

fn is_opening_night(tab: BrowserTab) -> Bool { tab.count(css(".hall.opening_night")) == 1 }

test "the playbill offers an opening night first, and the keys can choose either kind" {
  tab = open_hall()
  expect text_of(tab, ".playbill button") == "Opening night, Rehearsal"
  expect text_of(tab, ".offer p") == ""
  wants_night = each(true, false)
  if not wants_night { tab.press("tab") }
  tab.press("enter")
  expect tab.is_visible("Set down a piece to start the count")
  expect is_opening_night(tab) == wants_night
}

test "Start over repeats the kind of show, and the Interval card leads back to the playbill" {
  kind = each("Opening night", "Rehearsal")
  tab = take_stage(kind: kind)
  click_at(tab, 0.0, 3.0)
  tab.press("p")
  tab.click("Start over")
  expect is_opening_night(tab) == (kind == "Opening night")
  tab.press("p")
  tab.click("Playbill")
  wait(200ms)
  expect tab.is_focused("Opening night") and not tab.is_visible("Carry on")
}

test "a record from before there were two kinds of show is the rehearsal's" {
  tab = open_hall()
  tab.store(:local, "best", "610")
  tab.reload()
  expect text_of(tab, ".offer.rehearsal p") == "House record: 6.10 m"
  expect text_of(tab, ".offer.opening_night p") == ""
}

test "the playbill shows all three records, and on a phone leaves room for the stage" {
  tab = open_hall()
  tab.store(:local, "best", "610")
  tab.store(:local, "opening_night", `{"height":900,"stars":2}`)
  tab.reload()
  expect text_of(tab, ".offer.opening_night p")
    == "House record: 9.00 m, Best: two stars out of four"
  expect text_of(tab, ".offer.rehearsal p") == "House record: 6.10 m"
  tab.resize(390, 664)
  stage = tab.bounding_box(css(".stage"))
  expect stage.height > 180.0 and stage.y + stage.height <= 664.0
  for placard in tab.bounding_boxes(css(".placard")) {
    expect placard.y + placard.height <= stage.y + 0.5 and placard.x + placard.width <= 390.0
  }
}

test "the playbill mentions More time, and only an opening night's Interval card does" {
  tab = open_hall()
  expect text_of(tab, ".programme p").contains("More time (T) adds two counts, three times")
  tab.resize(844, 390)
  programme = tab.bounding_box(css(".programme"))
  expect programme.y >= 0.0 and not programme.overlaps(tab.bounding_box("Mute"))
  kind = each("Opening night", "Rehearsal")
  tab.click(kind)
  tab.press("p")
  expect text_of(tab, "dialog dt").contains("More time") == (kind == "Opening night")
}
