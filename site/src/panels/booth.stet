// The ticket booth, where you start another ride or an evening.
import widgets/dialog
import ../address
import ../arrival
import ../game
import ../rules/booking { Booking }
import ../rules/evening { Evening }
import ../rules/outcomes { is_underway }
import ../rules/ticket { Ticket, highest_ticket }

pub view Booth(on.close) {
  // Each control has a var, since the field may hold no ticket. All else goes by `booking`.
  var typed: Ticket? = arrival.waiting_link?.ticket else game.random_ticket()
  var is_evening = arrival.waiting_link?.is_evening else false
  live booking = @typed.map(ticket => Booking { ticket, is_evening: @is_evening })

  // If a link opened the booth, Cancel has the focus. That brings the warnings into sight, and a
  // stray Enter costs nothing.
  live is_by_link = arrival.waiting_link is not none

  fn climb_on() {
    game.start(@booking else return)
    on.close()
  }

  // Enter in the field can come before the warnings have been seen.
  fn enter_ticket() {
    if game.losses_if_left.ride or game.losses_if_left.evening {
      Window.focus("booth-cancel")
      Window.scroll_into_view("booth-footer")
    } else {
      climb_on()
    }
  }

  <dialog.Dialog class="booth" aria-label="Ticket booth" on.close={on.close()}>
    // With no submit button, the form is sent only from its field.
    <form novalidate on.submit={enter_ticket()}>
      <h2>"Ticket booth"</h2>
      <HeldTicket key={game.your_booking.query()}/>
      <div class="segmented" role="group" aria-label="What to climb on">
        <button type="button" aria-pressed={not @is_evening} on.click={@is_evening = false}>
          "Single ride"
        </button>
        <button type="button" aria-pressed={@is_evening} on.click={@is_evening = true}>
          "Evening"
        </button>
      </div>
      <label>
        "Your next ticket, from 1 to {highest_ticket}"
        <input autofocus={not @is_by_link} inputmode="numeric" value={edit @typed}/>
      </label>
      if @booking is some(booking) and booking.is_evening {
        tickets = Evening(booking.ticket).tickets()
        <p>"Three rides, on tickets {tickets[0]}, {tickets[1]} and {tickets[2]}."</p>
        if game.would_be_practice(Evening(booking.ticket)) {
          <p>
            <strong>
              "That evening will be practice: one of its tickets will already have counted."
            </strong>
          </p>
        }
      }
      if arrival.waiting_link is some(link) {
        kind = if link.is_evening { "an evening from" } else { "a ride on" }
        <p>"You opened a link to {kind} ticket {link.ticket}. Cancel keeps your place."</p>
      }
      if is_underway(game.yours.board) {
        <p class="muted">"You'll leave the ride that you're on."</p>
      }
      <footer id="booth-footer">
        if game.losses_if_left.ride {
          <p><strong>"Ticket {game.number} will count as a loss in your record."</strong></p>
        }
        if game.losses_if_left.evening {
          <p><strong>"The evening that you're on will count as a loss in your record."</strong></p>
        }
        <button type="button" id="booth-cancel" autofocus={@is_by_link} on.click={on.close()}>
          "Cancel"
        </button>
        <button type="button" class="primary" disabled={@booking is none} on.click={climb_on()}>
          "Climb on"
        </button>
      </footer>
    </form>
  </dialog.Dialog>
}

type Copying = not_tried | copied | refused(link: Text)

// Its key is the link, so what it says of a copy goes if another tab moves you to another ride.
view HeldTicket() {
  var copying = Copying.not_tried

  action copy_link() {
    skip if running

    link = address.link_to(game.your_booking)
    @copying = if await Clipboard.write(link) { :copied } else { :refused(link) }
  }

  <div>
    <div class="held">
      <p>
        "You hold ticket {game.number}. A friend with the same number gets the same chute and the same horse."
      </p>
      <button type="button" on.click={copy_link()}>"Copy link"</button>
    </div>
    <div role="status">
      match @copying {
        :not_tried => {}
        :copied => <p class="copied">"Link copied."</p>
        :refused(link) => <p>
          "This browser wouldn't copy the link. Here it is, to copy by hand:"
          <span class="by-hand">{link}</span>
        </p>
      }
    </div>
  </div>
}
