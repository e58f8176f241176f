// What happens as the page opens: your saved ride is taken up, and then any link in the address.
import ./address
import ./game
import ./rules/booking { Booking }

// A link that's waiting at the booth, since it came while a ride or an evening was underway.
pub var waiting_link: Booking? = none

pub fn forget_link() { @waiting_link = none }

task arrive {
  game.open_saved()
  open_link(address.find_link() else return)

  // While the save can't be read, only the link can bring you back after a reload.
  await until not game.is_save_unreadable
  address.clear()
}

// Only the booth lets you leave what's underway, since it warns of what that costs.
fn open_link(link: Booking) {
  if game.is_underway {
    @waiting_link = link
  } else if game.is_save_unreadable {
    game.start_without_saving(link)
  } else {
    game.start(link)
  }
}
