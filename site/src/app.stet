import site
import widgets/shortcuts
import widgets/toasts
import widgets/tooltips
import ./game
import ./keys
import ./panels/controls { Controls }
import ./panels/journal { Journal }
import ./panels/lap { LapSign }
import ./panels/masthead { Masthead }
import ./panels/podium { Podium }
import ./panels/review { Review }
import ./panels/riders { Queue, Shelf }
import ./panels/rings { Rings }
import ./panels/scorecard { Scorecard }
import ./rules/seating { Rider }
import ./scene/carousel { Carousel }
import ./scene/motion

const config = site.Config { base: "./" }

view Page() {
  var listener = shortcuts.Listener()
  live board = game.yours.board
  live active: Rider? = if @board.is_over() {
    none
  } else {
    motion.act?.event.rider else @board.mover()
  }

  <div
    class="fair dark"
    on.keydown={
      if not event.repeat and @listener.press(event, keys.commands) is some(move) {
        game.make_move(move)
      }
    }
  >
    <Masthead/>
    <main class="midway">
      <div class="ride">
        <div class="stage">
          <Carousel board={@board} spin={motion.spin} act={motion.act}/>
          if not @board.is_over() {
            <LapSign
              board={@board}
              evening={game.evening}
              is_practice_evening={game.practice.evening}
            />
          }
          if game.has_ended { <Podium board={@board}/> }
        </div>
        if game.has_ended {
          if game.evening is some(evening) and game.next_start is some(next_start) {
            <Scorecard
              evening={evening}
              board={@board}
              next_start={next_start}
              is_practice_evening={game.practice.evening}
            />
          }
          <Review key={game.number} events={@board.events}/>
        } else {
          <Rings board={@board} chances={game.your_guesses}/>
          <Controls/>
        }
      </div>
      <div class="sideshow">
        <Shelf board={@board}/>
        <Queue board={@board} evening={game.evening} active={@active}/>
        <Journal events={@board.events}/>
      </div>
    </main>
    <toasts.ToastList/>
    <tooltips.Tooltips/>
  </div>
}
