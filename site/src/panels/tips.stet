// Lets the keyboard read a row of things that have tooltips. Tab stops at the first of them, and
// the arrows go on from there.
import browser
import widgets/list_keys

// `name` has to be the only one of its kind on the page.
pub data TipRow { name: Text, size: Size }

pub fn TipRow.id_at(self, place: Size) -> HtmlName { "tip-{@name}-{place}" }

pub fn tab_index(place: Size) -> Int {
  if place == 0 { 0 } else { -1 }
}

pub fn TipRow.move_focus(self, from: Size, press: KeyEvent) {
  // With these, an arrow is the browser's Back or Forward.
  if press.alt or press.meta { return }
  move = list_keys.move_for(press.key, :row) else return
  to = list_keys.item_after(move, from, @size, :stop, _ => true) else return
  press.prevent_default()
  Window.focus(@id_at(to))
}

// Any scroll hides a tooltip, even the one that brings the keyboard's focus into sight. So after
// the first scroll, the focus is given afresh, which brings its tooltip back.
task keep_tooltip {
  loop {
    await Window.wait_for(["focusin"])
    if document.query_selector("[data-tip]:focus") is none { continue }
    await Window.wait_for(["scroll"])
    await next_draw()
    if document.query_selector("[data-tip]:focus-visible") is some(focused) {
      focused.blur()
      focused.focus(prevent_scroll: true)
    }
  }
}
