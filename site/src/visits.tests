// Helpers for page tests. In what's "scripted", the test gives the rivals' moves too.
import json
import test_tabs { BoundingBox, BrowserTab, becomes_true, css, open_blank_tab, role }
import ./rules/board { Move }
import ./rules/outcomes { Outcome }
import ./rules/samples { scripted_ride }
import ./rules/ticket { Ticket, replay }

// A ticket's brass rings, counted from 1, and its riders, from the first horse.
fn ticket_in_use(ticket: Ticket) -> Text {
  ride = replay(ticket, scripted_ride(ticket)) else panic("a scripted ride is allowed")
  var brass = List<Text>()
  for place, ring in ride.board.dispensed {
    if ring == :brass { brass.push("{place + 1}") }
  }

  "{brass.join(" ")}: {ride.board.seating.riders.map(rider => rider.label).join(" ")}"
}

// These are the tickets whose rings or horses a page test relies on. Any other, such as 900 in a
// record or one that's drawn at random, is only a number.
test ticket_in_use {
  1      => "7 10 12 24 25: Otto Mabel You Vesper"
  2      => "5 10 12 15 30: You Vesper Mabel Otto"
  3      => "3 4 7 15 21: Otto You Mabel Vesper"
  5      => "1 2 8 10 19: You Vesper Otto Mabel"
  8      => "1 9 11 12 18: Otto Vesper You Mabel"
  11     => "3 14 20 21 29: You Mabel Otto Vesper"
  12     => "7 11 15 17 19: Mabel You Otto Vesper"
  13     => "2 11 16 24 27: Otto You Mabel Vesper"
  22     => "15 18 26 28 29: You Mabel Otto Vesper"
  23     => "9 11 12 20 26: Mabel You Vesper Otto"
  24     => "1 22 23 24 25: Vesper Otto Mabel You"
  38     => "3 15 25 29 30: You Otto Vesper Mabel"
  172    => "6 21 27 29 30: Mabel You Vesper Otto"
  99_999 => "1 3 4 14 27: Vesper Otto You Mabel"
}

// What the device keeps.

const ride_key = "brass-ring-ride"
const record_key = "brass-ring-record"
const evenings_key = "brass-ring-evenings"

// An open page hears these as another tab's writes.
pub fn put_save(tab: BrowserTab, text: Str, is_heard: Bool = true) {
  tab.store(:local, ride_key, text, is_heard: is_heard)
}

pub fn put_record(tab: BrowserTab, text: Str, is_heard: Bool = true) {
  tab.store(:local, record_key, text, is_heard: is_heard)
}

pub fn put_evenings(tab: BrowserTab, text: Str) { tab.store(:local, evenings_key, text) }

pub fn saved_ride(tab: BrowserTab) -> Text {
  tab.stored(:local, ride_key) else panic("a ride is saved")
}

// Each ticket that has counted, and whether you won it.
pub fn counted(tab: BrowserTab) -> List<(Int, Bool)> { outcomes_under(tab, record_key) }

pub fn evenings_counted(tab: BrowserTab) -> List<(Int, Bool)> { outcomes_under(tab, evenings_key) }

fn outcomes_under(tab: BrowserTab, key: Str) -> List<(Int, Bool)> {
  text = tab.stored(:local, key) else return []
  json.decode<List<Outcome>>(text).map(outcome => (outcome.ticket, outcome.is_win))
}

// Opening the page.

// `save` may be any text at all.
pub fn open_on_save(save: Str, address: Str = "/", browser: Str = "tab") -> BrowserTab {
  tab = open_blank_tab(browser: browser)
  put_save(tab, save)
  tab.visit(address)
  tab
}

// Opens the page on a saved ride. `moves` has everyone's moves so far, so a test can set the scene.
pub fn open_ride(ticket: Int, moves: List<Move> = []) -> BrowserTab {
  tab = open_on_save("\{\"ticket\":{ticket},\"moves\":{json.encode(moves)}}")
  tab.set_frame_rate(5)
  tab
}

pub fn open_evening(ticket: Int) -> BrowserTab {
  tab = open_ride(3)
  begin_evening(tab, ticket)
  tab
}

// Riding with the real rivals.

pub fn wait_for_your_turn(tab: BrowserTab) {
  expect becomes_true(60s, () => tab.is_visible(css(".controls.ready")))
}

pub fn take_turn(tab: BrowserTab, button: Str) {
  tab.click(button)
  wait_for_your_turn(tab)
}

// You stay put and take one until the result shows, and the rivals move as they choose.
pub fn finish_with_real_rivals(tab: BrowserTab) {
  loop {
    expect becomes_true(60s, () => tab.is_visible(css(".controls.ready, .podium")))
    if tab.is_visible(css(".podium")) { return }
    tab.click(if tab.is_visible("Stay put") { "Stay put" } else { "Take one" })
  }
}

// Riding by a script.

// Everyone stays put, and makes the same move on each pass.
pub fn scripted_passes(passes: Int, move: Move) -> List<Move> {
  var moves = List<Move>()
  for pass in 0..passes {
    if pass % 4 == 0 { moves.grow_by(4, :stay) }
    moves.push(move)
  }

  moves
}

// On ticket 11, this brings you to your pass at ring 29, which is the last brass and wins you the
// ride.
pub fn up_to_ring_29() -> List<Move> { scripted_passes(28, :take_one) + List.filled(4, Move.stay) }

// Replaces the moves of the ride in play, since the rivals wouldn't make them on their own.
pub fn set_moves(tab: BrowserTab, moves: List<Move>) {
  var saved = json.decode<json.Tree>(saved_ride(tab))
  expect saved.put("moves", json.decode<json.Tree>(json.encode(moves)))
  put_save(tab, saved.json())
}

// Rides the ticket in play to its result. After `opening`, everyone stays put and takes one.
pub fn finish_scripted(tab: BrowserTab, opening: List<Move> = []) {
  moves = scripted_ride(json.parse(saved_ride(tab)).at("ticket").decode<Ticket>(), opening: opening)

  // The page makes the last move, so that the ride counts. But a rival may not make the scripted
  // one.
  set_moves(tab, moves[..moves.size - 1])
  finish_with_real_rivals(tab)
  set_moves(tab, moves)
}

// Everyone stays put and takes one, from the start of an evening to its last result.
pub fn finish_scripted_evening(tab: BrowserTab) {
  for ride in 1..=3 {
    finish_scripted(tab)
    if ride < 3 { tab.click("Next ride") }
  }
}

// The booth.

pub fn climb_on(tab: BrowserTab, ticket: Int) {
  tab.click("New ride")
  tab.type(css("dialog input"), "{ticket}")
  tab.click("Climb on")
}

// Leaves the booth open, with an evening chosen.
pub fn choose_evening(tab: BrowserTab, ticket: Int) {
  tab.click("New ride")
  tab.click("Evening")
  tab.type(css("dialog input"), "{ticket}")
}

pub fn begin_evening(tab: BrowserTab, ticket: Int) {
  choose_evening(tab, ticket)
  tab.click("Climb on")
}

// What the booth says of the ticket that you hold.
pub fn held_ticket(tab: BrowserTab) -> Text {
  tab.click("New ride")
  words = tab.texts(css("dialog p"))[0]
  tab.click("Cancel")
  words
}

// The open booth's warnings of a loss, as a target.
pub fn loss_warnings() -> Text { css("dialog p", showing: "will count as a loss") }

// Whether the booth warns of a lost ride, and of a lost evening.
pub fn losses_warned_of(tab: BrowserTab) -> (Bool, Bool) {
  tab.click("New ride")
  warnings = tab.texts(loss_warnings())
  tab.click("Cancel")
  of_ride = warnings.count(line => line.starts_with("Ticket"))
  of_evening = warnings.count(line => line.contains("evening"))
  expect of_ride + of_evening == warnings.size
  (of_ride > 0, of_evening > 0)
}

pub fn booth_says_practice(tab: BrowserTab, ticket: Int) -> Bool {
  choose_evening(tab, ticket)
  says = tab.has_text(role(:dialog), "will be practice")
  tab.click("Cancel")
  says
}

// Reading the page.

// Which ride the sign says this is, and the ticket that the booth says you hold.
pub fn whereabouts(tab: BrowserTab) -> Text {
  sign = tab.texts(css(".which-ride strong"))
  "{sign.first() else "Single ride"}. {held_ticket(tab).cut('.').0}."
}

// A figure from each rider's card, in the order you, Mabel, Otto, Vesper.
pub fn on_cards(tab: BrowserTab, figure: Str) -> Text {
  tab.texts(css(".queue .{figure} b")).join(", ")
}

// Oldest first.
pub fn journal(tab: BrowserTab) -> List<Text> { tab.texts(css(".journal li span")).reversed() }

// Whether the result calls the ride practice, and what it says of your record.
pub fn result_in(tab: BrowserTab) -> (Bool, Text) {
  expect becomes_true(60s, () => tab.is_visible(css(".podium")))
  (tab.has_text(css(".podium"), "practice"), tab.texts(css(".record")).join(""))
}

pub fn calls_evening_practice(tab: BrowserTab) -> Bool {
  tab.has_text(css(".scorecard"), "This evening was practice")
}

// Layout rounds to parts of a pixel.
pub fn is_inside(inner: BoundingBox, outer: BoundingBox) -> Bool {
  inner.x > outer.x - 1.0
    and inner.y > outer.y - 1.0
    and inner.x + inner.width < outer.x + outer.width + 1.0
    and inner.y + inner.height < outer.y + outer.height + 1.0
}
