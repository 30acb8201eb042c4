// The whole road as a chart: a bar for each attraction, and under it what each driver did.
import browser
import ../rules/hindsight { Recap }
import ../rules/outcome { Outcome }
import ./drawing { Pen, box, cream, disc, ink, placed, sign_font, stroke, write }
import ./sculpture { draw_sculpture }

// These are in CSS pixels. The chart stretches only from side to side.
const label_width = 66.0
const baseline = 264.0
const star_height = 13.0
const row_height = 26.0

pub fn height(friend_count: Int) -> F64 { 372.0 + F64(friend_count) * row_height }

// The friends' names are in the same order as in each recap.
pub fn draw(pen: Pen, width: F64, recaps: [Recap], friend_names: List<Text>) {
  pen.clear_rect(0, 0, width, height(friend_names.size))
  column = (width - label_width) / F64(recaps.size)
  names: List<Text> = ["Exit", "You", "Prudence"] + friend_names + ["Trucker"]
  for row, name in names {
    draw_label(pen, name, row)
    if row > 0 {
      box(pen, "#33222b22", label_width, row_middle(row) - 1.0, width - label_width, 2)
    }
  }

  for stars in [5, 10, 15] {
    write(pen, "{stars}★", "#6f5a5c", "12px {sign_font}", label_width / 2.0, level_of(stars))
    box(pen, "#33222b14", label_width, level_of(stars), width - label_width, 1)
  }

  for index, recap in recaps {
    placed(
      pen,
      label_width + column * (F64(index) + 0.5),
      0,
      1.0,
      () => draw_column(pen, column, recap),
    )
  }
}

fn level_of(stars: Int) -> F64 { baseline - F64(stars) * star_height }

fn row_middle(row: Int) -> F64 { baseline + 14.0 + F64(row) * row_height }

// It's clipped to its row, since a letter can have any number of accents.
fn draw_label(pen: Pen, name: Str, row: Int) {
  room = label_width - 6.0
  pen.save()
  pen.begin_path()
  pen.rect(0, row_middle(row) - row_height / 2.0, label_width, row_height)
  pen.clip(:nonzero)
  write(pen, name, ink, "bold 12px {sign_font}", room / 2.0, row_middle(row), room: room)
  pen.restore()
}

fn draw_column(pen: Pen, column: F64, recap: Recap) {
  bar = min(column * 0.72, 40.0)
  (boast, truth) = (level_of(recap.boast), level_of(recap.stars))
  box(pen, "#e9d9bd", -bar / 2.0, boast, bar, baseline - boast)
  box(pen, recap.owner.color, -bar / 2.0, truth, bar, baseline - truth)
  if recap.standard is some(stars) {
    stroke(pen, cream, 4.5, "M{-column / 2.0 + 2.0} {level_of(stars)}h{column - 4.0}")
    stroke(pen, ink, 2, "M{-column / 2.0 + 2.0} {level_of(stars)}h{column - 4.0}")
  }

  type_size = min(column * 0.62, 12.0)
  write(pen, "{recap.stars}", "white", "bold {type_size}px {sign_font}", 0, baseline - 6.0)
  write(pen, "{recap.mile}", ink, "{type_size}px {sign_font}", 0, row_middle(0))

  icon = min(column * 0.9, 48.0)
  top = min(boast, level_of(recap.standard else 0))
  placed(pen, -icon / 2.0, top - icon - 4.0, icon / 200.0, () => draw_sculpture(pen, recap.kind))
  for row, outcome in [recap.yours, recap.rivals] + recap.friends + [recap.truckers] {
    draw_outcome(pen, outcome, row_middle(row + 1), min(column * 0.42, 9.0))
  }
}

fn draw_outcome(pen: Pen, outcome: Outcome, y: F64, radius: F64) {
  match outcome {
    :photographed => {
      disc(pen, ink, 0, y, radius)
      disc(pen, "#ffd23a", 0, y, radius - 2.0)
    }
    :stopped => disc(pen, "#1f9a98", 0, y, radius * 0.55)
    :passed | :unreached => {}
  }
}
