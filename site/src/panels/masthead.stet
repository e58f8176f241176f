// The title, and the buttons that aren't moves.
import icons { Icon }
import ./booth { Booth }

pub view Masthead() {
  var is_at_booth = false

  <header class="masthead">
    <h1>"The Brass Ring Queue"</h1>
    <button class="ghost" aria-label="New ride" on.click={@is_at_booth = true}>
      <Icon name={icons.ticket}/><span class="caption">"New ride"</span>
    </button>
  </header>
  if @is_at_booth { <Booth on.close={@is_at_booth = false}/> }
}
