// The results, as a sheet and as text. Both take the entries from the winner down.
import vectors { vec2 }
import ./camera { Frame, View }
import ./contest { Entry, clock, night_minutes, pass_mark }
import ./lettering { Pen }
import ./mask { Mask, side }
import ./picture { Picture, Point, color, point }
import ./plate { caption, faint_ink, heading, margin }

const alarm = Pen { ..caption, ink: color(0xc23b2a) }
const photo_minutes = [0, 50, 100, 150]
const notes_width = 430
const gap = 8

pub fn summary(entries: [Entry]) -> List<Text> {
  proved require contest.is_winner_first(entries)

  List.filled_by(entries.size, place => {
    entry = entries[place]
    "{place + 1}. {entry.rival.title()}: {entry.thing_name}, {entry.company()}, {entry.fate()}"
  })
}

pub fn sheet(entries: [Entry], seed: Int) -> Picture {
  proved require contest.is_winner_first(entries)

  view = view_for(entries)
  row_height = view.height + 44
  var page = plate.titled(
    notes_width + photo_minutes.size * (view.width + gap) - gap,
    entries.size * row_height,
    "Nobody here but shadows",
    "Results for seed {seed}. A disguise survives until its likeness drops below {pass_mark / 10}%. The parents give up at {clock(night_minutes)}.",
  )
  for place, entry in entries {
    top = plate.title_height + place * row_height
    write_notes(edit page, entry, place + 1, point(margin, top))
    for column, minute in photo_minutes {
      left = margin + notes_width + column * (view.width + gap)
      page.paste(plate.at_the_wall(entry.disguise.solids(), minute, view), left, top)
      pen = if minute < entry.minutes_survived() { caption } else { alarm }
      label = "{clock(minute)}  likeness {entry.likenesses[minute] / 10}%"
      pen.write(edit page, label, point(left, top + view.height + 9))
    }
  }

  page
}

fn view_for(entries: [Entry]) -> View {
  var frame = Frame { camera: plate.lane_camera(80.0), low: vec2(-1.1, -0.5), high: vec2(3.9, 2.6) }
  for entry in entries {
    for minute in photo_minutes { plate.make_room(edit frame, entry.disguise.solids(), minute) }
  }

  frame.view()
}

fn write_notes(edit page: Picture, entry: Entry, rank: Int, corner: Point) {
  page.line(corner, corner + point(notes_width - 24, 0), 3.0, entry.rival.child.looks.paint)
  heading.write(edit page, "{rank}. {entry.rival.child.name}", corner + point(0, 16))
  lines: List<Text> = [entry.rival.temper.title, entry.thing_name.first_bytes(26), entry.company()]
  for i, line in lines {
    caption.write(edit page, line, corner + point(0, 54 + 20 * i))
  }

  verdict = Pen { size: 15.0, ink: if entry.is_caught() { alarm.ink } else { plate.ink } }
  verdict.write(edit page, entry.fate(), corner + point(0, 120))
  draw_shape(edit page, entry.shape, corner + point(notes_width - 24 - 2 * side, 8))
  draw_chart(edit page, entry, corner + point(0, 250))
}

fn draw_shape(edit page: Picture, shape: Mask, top_left: Point) {
  for y in 0..side {
    for x in 0..side {
      dot = top_left + point(2 * x, 2 * (side - y))
      if shape.has(x, y) { page.line(dot, dot, 2.4, plate.ink) }
    }
  }
}

// Plots the likeness through the night, filled in for as long as the disguise survives.
fn draw_chart(edit page: Picture, entry: Entry, bottom_left: Point) {
  survived = entry.minutes_survived()
  for minute, likeness in entry.likenesses {
    foot = bottom_left + point(2 * minute + 1, 0)
    fill = if minute < survived { entry.rival.child.looks.paint } else { faint_ink }
    page.line(foot, foot - point(0, likeness) / 10, 2.0, fill)
  }

  mark = bottom_left - point(0, pass_mark) / 10
  page.line(mark, mark + point(2 * night_minutes, 0), 1.0, plate.ink)
  caption.write(edit page, "{pass_mark / 10}%", mark + point(2 * night_minutes + 8, -6))
  for minute in 0..=night_minutes by 60 {
    caption.write(edit page, "{(minute / 60).zero_pad(2)}h", bottom_left + point(2 * minute - 8, 8))
  }
}
