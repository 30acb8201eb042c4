// The album's last page, which gives away everything about the road.
import browser
import fields
import extra/data_table
import ../art/chart
import ../art/drawing { sharp_pen }
import ../rules/cards { Owner }
import ../rules/hindsight { Recap, recaps }
import ../rules/results { Results }
import ../words { habit_text, name_text }

pub view WholeRoad(results: Results) {
  live exits = recaps(results)
  live names: List<Text> = results.friends.map(friend => name_text(friend.name))

  fn keep_painted(canvas: HTMLCanvasElement) {
    paint(canvas, @exits, @names)
    ResizeObserver(_ => paint(canvas, @exits, @names)).observe(canvas)
    canvas.on_contextrestored(_ => paint(canvas, @exits, @names))
  }

  <section>
    <h2>"The whole road"</h2>
    <ul class="owners" aria-label="The owners' habits">
      for owner in Owner.all {
        <li>
          <span class="swatch" style.background-color={owner.color}></span>
          "{owner.title} {habit_text(results.road.habit(owner))}"
        </li>
      }
    </ul>
    // The key has it painted afresh when a friend joins.
    <canvas
      key={(@names, @exits.map(recap => recap.friends))}
      class="chart"
      style.height="{chart.height(@names.size)}px"
      role="img"
      aria-label="A chart of every exit. The table below has the same figures."
      on.mount={keep_painted(element)}
    ></canvas>
    <ul class="legend">
      <li><span class="swatch padding"></span>"What the billboard added"</li>
      <li><span class="swatch standard"></span>"Prudence's standard"</li>
      <li><span class="swatch photo"></span>"Took a photo"</li>
      <li><span class="swatch stop"></span>"Only stopped"</li>
    </ul>
    <details>
      <summary>"Every exit, as a table"</summary>
      <ExitTable rows={@exits.map(row_for)} friend_names={@names}/>
    </details>
  </section>
}

fn paint(canvas: HTMLCanvasElement, exits: [Recap], friend_names: List<Text>) {
  if canvas.client_width < 200 { return }
  chart.draw(sharp_pen(canvas) else return, F64(canvas.client_width), exits, friend_names)
}

data ExitRow {
  mile: Int,
  attraction: Text,
  owner: Text,
  boast: Int,
  stars: Int,
  standard: Int?,
  you: Text,
  prudence: Text,
  trucker: Text,
  friends: List<Text>,
}

ExitRow is fields.Fields

fn row_for(recap: Recap) -> ExitRow {
  ExitRow {
    mile: recap.mile,
    attraction: recap.kind.title,
    owner: recap.owner.title,
    boast: recap.boast,
    stars: recap.stars,
    standard: recap.standard,
    you: recap.yours.label,
    prudence: recap.rivals.label,
    trucker: recap.truckers.label,
    friends: recap.friends.map(outcome => outcome.label),
  }
}

view ExitTable(rows: List<ExitRow>, friend_names: List<Text>) {
  // A friend's column goes by its place, since their name could be that of another column.
  live friends_columns = List.filled_by(friend_names.size, place => {
    data_table.column("{place}", friend_names[place], has_data: false)
  })

  live first_columns = [
    data_table.column("mile", "Exit"),
    data_table.column("attraction", "Attraction"),
    data_table.column("owner", "Owner"),
    data_table.column("boast", "Billboard"),
    data_table.column("stars", "Stars"),
    data_table.column("you", "You"),
    data_table.column("prudence", "Prudence"),
    data_table.column("standard", "Her standard"),
  ]
  live columns = @first_columns + @friends_columns + [data_table.column("trucker", "Trucker")]
  live table = data_table.table(rows, row => "{row.mile}", @columns, default_sort: "mile")

  <data_table.Table table={@table} label="Every exit" cards={false}>
    view cell(row, field) {
      if field.to_int() is some(place) and row.friends.get(place) is some(outcome) {
        "{outcome}"
      } else {
        "{@table.cell_text(row, field)}"
      }
    }
  </data_table.Table>
}
