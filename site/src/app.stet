import widgets/tooltips
import ./game
import ./panels/controls { Controls }
import ./panels/journal { Journal }
import ./panels/lap { LapSign }
import ./panels/riders { Queue, Shelf }
import ./panels/rings { Rings }
import ./scene/carousel { Carousel }
import ./scene/layout { resting_spin }

view Page() {
  live board = game.yours.board

  <div class="fair dark">
    <header class="masthead"><h1>"The Brass Ring Queue"</h1></header>
    <main class="midway">
      <div class="ride">
        <div class="stage">
          <Carousel board={@board} spin={resting_spin(@board)}/>
          if not @board.is_over() { <LapSign board={@board}/> }
        </div>
        <Rings board={@board} chances={game.your_guesses}/>
        <Controls/>
      </div>
      <div class="sideshow">
        <Shelf board={@board}/>
        <Queue board={@board} active={if @board.is_over() { none } else { @board.mover() }}/>
        <Journal events={@board.events}/>
      </div>
    </main>
    <tooltips.Tooltips/>
  </div>
}
