import ./rules/ticket { fresh_ride }
import ./scene/carousel { Carousel }
import ./scene/layout { resting_spin }

var ride = fresh_ride(1)

view Page() {
  <div class="fair dark">
    <header class="masthead"><h1>"The Brass Ring Queue"</h1></header>
    <main>
      <div class="stage"><Carousel board={@ride.board} spin={resting_spin(@ride.board)}/></div>
    </main>
  </div>
}
