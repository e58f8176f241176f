// The title, and the buttons that aren't moves.
import icons { Icon }
import ../arrival
import ../options
import ./booth { Booth }
import ./help { Help }

pub view Masthead() {
  var is_at_booth = false
  var shows_help = false

  fn leave_booth() {
    @is_at_booth = false
    arrival.forget_link()
  }

  <header class="masthead">
    <h1>"The Brass Ring Queue"</h1>
    <button
      class="ghost"
      aria-label="Sound"
      aria-pressed={options.has_sound}
      on.click={options.toggle_sound()}
    >
      <Icon name={if options.has_sound { icons.volume_2 } else { icons.volume_x }}/>
      <span class="caption">"Sound"</span>
    </button>
    <button
      class="ghost"
      aria-label="Quick"
      aria-pressed={options.is_quick}
      on.click={options.toggle_quick()}
    >
      <Icon name={icons.fast_forward}/><span class="caption">"Quick"</span>
    </button>
    <button class="ghost" aria-label="How to ride" on.click={@shows_help = true}>
      <Icon name={icons.book_open}/><span class="caption">"How to ride"</span>
    </button>
    <button class="ghost" aria-label="New ride" on.click={@is_at_booth = true}>
      <Icon name={icons.ticket}/><span class="caption">"New ride"</span>
    </button>
  </header>
  if @shows_help { <Help on.close={@shows_help = false}/> }
  if @is_at_booth or arrival.waiting_link is not none { <Booth on.close={leave_booth()}/> }
}
