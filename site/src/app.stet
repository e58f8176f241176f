import widgets/tooltips
import ./game
import ./panels/controls { Controls }
import ./panels/journal { Journal }
import ./panels/rings { Rings }
import ./scene/carousel { Carousel }
import ./scene/layout { resting_spin }

view Page() {
  live board = game.yours.board

  <div class="fair dark">
    <header class="masthead"><h1>"The Brass Ring Queue"</h1></header>
    <main class="midway">
      <div class="ride">
        <div class="stage"><Carousel board={@board} spin={resting_spin(@board)}/></div>
        <Rings board={@board} chances={game.your_guesses}/>
        <Controls/>
      </div>
      <div class="sideshow">
        <Journal events={@board.events}/>
      </div>
    </main>
    <tooltips.Tooltips/>
  </div>
}
