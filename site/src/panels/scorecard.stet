// What an evening adds to a ride's result: the points so far, and what passes to the next ride.
import fields
import extra/data_table
import ../rules/board { Board, Start }
import ../rules/evening { Evening, rides_per_evening }
import ../rules/seating { Rider }
import ../words { catches, verdict }

// `points` are ride by ride.
data Line { name: Text, points: List<Int>, total: Int }
Line is fields.Fields

pub view Scorecard(evening: Evening, board: Board, next_start: Start, is_practice_evening: Bool) {
  live rides = evening.earlier.size + 1
  live lines = Rider.all.map(rider => Line {
    name: rider.label,
    points: evening.points_of(board, rider),
    total: evening.total(board, rider),
  })

  live columns = [data_table.column("name", "Rider", sortable: false)]
    + List.filled_by(@rides, ride => ride_column(ride))
    + [data_table.column("total", "Total", sortable: false)]
  live table = data_table.table(@lines, line => line.name, @columns)

  <section class="panel scorecard" aria-label="The evening">
    <div class="news">
      if evening.is_last_ride() {
        <h2 class="verdict">{verdict(evening.champions(board), :evening)}</h2>
        if is_practice_evening {
          <p>"This evening was practice: one of its tickets had already counted."</p>
        }
      } else {
        <h2>"After ride {@rides} of {rides_per_evening}"</h2>
      }
      <p class="catches">{catches(next_start.caught)}</p>
      if evening.is_last_ride() {
        <p class="iron">"Iron, which breaks a tie: {amounts(rider => board.iron_of(rider))}."</p>
      } else {
        <p class="iron">
          "Iron for the next ride: {amounts(rider => next_start.iron[Int(rider)])}."
        </p>
      }
    </div>
    <data_table.Table table={@table} label="Points, ride by ride" cards={false}>
      view cell(line, field) {
        if field.to_int() is some(ride) {
          "{line.points[ride]}"
        } else {
          "{@table.cell_text(line, field)}"
        }
      }
    </data_table.Table>
  </section>
}

// Its field is the ride's place in `points`.
fn ride_column(ride: Int) -> data_table.Column {
  data_table.column("{ride}", "Ride {ride + 1}", numeric: true, has_data: false)
}

fn amounts(iron_of: fn(Rider) -> Int) -> Text {
  Rider.all.map(rider => "{rider.label} {iron_of(rider)}").join(", ")
}
