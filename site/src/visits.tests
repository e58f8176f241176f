// Helpers for page tests. These are the tickets that they use, with rings counted from 1:
//
//   ticket  brass rings        riders, from the first horse
//   3       3, 4, 7, 15, 21    Otto, you, Mabel, Vesper
//   5       1, 2, 8, 10, 19    you, Vesper, Otto, Mabel
//   11      3, 14, 20, 21, 29  you, Mabel, Otto, Vesper
import json
import test_tabs { BoundingBox, BrowserTab, becomes_true, css, open_blank_tab }
import ./rules/board { Move }
import ./rules/outcomes { Outcome }
import ./rules/samples { scripted_ride }
import ./rules/ticket { Ticket }

// Opens the page on a saved ride. `moves` has everyone's moves so far, so a test can set the scene.
pub fn open_ride(ticket: Int, moves: List<Move> = []) -> BrowserTab {
  tab = open_blank_tab()
  tab.store(:local, "brass-ring-ride", "\{\"ticket\":{ticket},\"moves\":{json.encode(moves)}}")
  tab.visit("/")
  tab.set_frame_rate(5)
  tab
}

pub fn wait_for_your_turn(tab: BrowserTab) {
  expect becomes_true(60s, () => tab.is_visible(css(".controls.ready")))
}

pub fn take_turn(tab: BrowserTab, button: Str) {
  tab.click(button)
  wait_for_your_turn(tab)
}

pub fn finish_with_real_rivals(tab: BrowserTab) {
  loop {
    expect becomes_true(60s, () => tab.is_visible(css(".controls.ready, .podium")))
    if tab.is_visible(css(".podium")) { return }
    tab.click(if tab.is_visible("Stay put") { "Stay put" } else { "Take one" })
  }
}

// What the booth says of the ticket that you hold.
pub fn held_ticket(tab: BrowserTab) -> Text {
  tab.click("New ride")
  words = tab.texts(css("dialog p"))[0]
  tab.click("Cancel")
  words
}

pub fn climb_on(tab: BrowserTab, ticket: Int) {
  tab.click("New ride")
  tab.type(css("dialog input"), "{ticket}")
  tab.click("Climb on")
}

// Leaves the booth open, with an evening chosen.
pub fn choose_evening(tab: BrowserTab, ticket: Int) {
  tab.click("New ride")
  tab.click("Evening")
  tab.type(css("dialog input"), "{ticket}")
}

pub fn begin_evening(tab: BrowserTab, ticket: Int) {
  choose_evening(tab, ticket)
  tab.click("Climb on")
}

pub fn open_evening(ticket: Int) -> BrowserTab {
  tab = open_ride(3)
  begin_evening(tab, ticket)
  tab
}

pub fn saved_ride(tab: BrowserTab) -> Text {
  tab.stored(:local, "brass-ring-ride") else panic("a ride is saved")
}

// Replaces the moves of the ride in play, since the rivals wouldn't make them on their own.
pub fn set_moves(tab: BrowserTab, moves: List<Move>) {
  var saved = json.decode<json.Tree>(saved_ride(tab))
  expect saved.put("moves", json.decode<json.Tree>(json.encode(moves)))
  tab.store(:local, "brass-ring-ride", saved.json())
}

// Rides the ticket in play to its result. After `opening`, everyone stays put and takes one.
pub fn finish_scripted(tab: BrowserTab, opening: List<Move> = []) {
  moves = scripted_ride(json.parse(saved_ride(tab)).at("ticket").decode<Ticket>(), opening: opening)

  // The page makes the last move, so that the ride counts. But a rival may not make a plain one.
  set_moves(tab, moves[..moves.size - 1])
  finish_with_real_rivals(tab)
  set_moves(tab, moves)
}

// Rides plainly from the start of an evening to its last result.
pub fn finish_scripted_evening(tab: BrowserTab) {
  for ride in 1..=3 {
    finish_scripted(tab)
    if ride < 3 { tab.click("Next ride") }
  }
}

// A figure from each rider's card, in the order you, Mabel, Otto, Vesper.
pub fn on_cards(tab: BrowserTab, figure: Str) -> Text {
  tab.texts(css(".queue .{figure} b")).join(", ")
}

// Oldest first.
pub fn journal(tab: BrowserTab) -> List<Text> { tab.texts(css(".journal li span")).reversed() }

// Everyone stays put, and makes the same move on each pass.
pub fn scripted_passes(passes: Int, move: Move) -> List<Move> {
  var moves = List<Move>()
  for pass in 0..passes {
    if pass % 4 == 0 { moves.grow_by(4, :stay) }
    moves.push(move)
  }

  moves
}

// Layout rounds to parts of a pixel.
pub fn is_inside(inner: BoundingBox, outer: BoundingBox) -> Bool {
  inner.x > outer.x - 1.0
    and inner.y > outer.y - 1.0
    and inner.x + inner.width < outer.x + outer.width + 1.0
    and inner.y + inner.height < outer.y + outer.height + 1.0
}

// Which ride the sign says this is, and the ticket that the booth says you hold.
pub fn whereabouts(tab: BrowserTab) -> Text {
  sign = tab.texts(css(".which-ride strong"))
  "{sign.first() else "Single ride"}. {held_ticket(tab).cut('.').0}."
}

// Each ticket that has counted, and whether you won it.
pub fn counted(tab: BrowserTab, key: Str = "brass-ring-record") -> List<(Int, Bool)> {
  text = tab.stored(:local, key) else return []
  json.decode<List<Outcome>>(text).map(outcome => (outcome.ticket, outcome.is_win))
}

pub fn evenings_counted(tab: BrowserTab) -> List<(Int, Bool)> {
  counted(tab, key: "brass-ring-evenings")
}
