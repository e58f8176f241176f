// The ticket booth, where you start another ride.
import widgets/dialog
import ../game
import ../rules/outcomes { is_underway }
import ../rules/ticket { Ticket }

pub view Booth(on.close) {
  var wanted: Ticket? = game.random_ticket()

  fn climb_on() {
    game.start(@wanted else return)
    on.close()
  }

  <dialog.Dialog aria-label="Ticket booth" on.close={on.close()}>
    <form on.submit={climb_on()}>
      <h2>"Ticket booth"</h2>
      <p>
        "You hold ticket {game.number}. A friend with the same number gets the same chute and the same horse."
      </p>
      <label>
        "Your next ticket, from 1 to 99999"
        <input inputmode="numeric" value={edit @wanted}/>
      </label>
      if is_underway(game.yours.board) {
        <p class="muted">"You'll leave the ride that you're on."</p>
      }
      if game.leaving_is_a_loss {
        <p><strong>"Ticket {game.number} will count as a loss in your record."</strong></p>
      }
      <footer>
        <button type="button" on.click={on.close()}>"Cancel"</button>
        <button class="primary" disabled={@wanted is none}>"Climb on"</button>
      </footer>
    </form>
  </dialog.Dialog>
}
