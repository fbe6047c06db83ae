import ./measure
import ./render
import ./samples
import ./scenery
import ./sun

test "no photograph cuts off a child, a prop or a shadow" {
  entry = each(samples.awkward())
  for minute in photo_minutes {
    expect measure.is_whole(entry.disguise.solids(), scenery.house(), minute, view_for([entry]))
  }
}

// One is never caught, one is caught in the very minute of a photograph, and one is caught before
// the shadow recovers. No score is the same as the one a minute before, even as a percentage.
fn podium() -> List<Entry> {
  [
    scored(1, minute => 980 - minute - 20 * (minute % 2)),
    scored(2, minute => (if minute < 100 { 900 } else { 799 }) - minute - 20 * (minute % 2)),
    scored(3, minute => if minute == 37 { 400 } else { 700 + minute + 20 * (minute % 2) }),
  ]
}

fn scored(number: Int, likeness_at: fn(Int) -> mask.Likeness) -> Entry {
  Entry { ..samples.found(number), likenesses: List.filled_by(180, likeness_at) }
}

expect summary(podium()) == [
  "1. Sunna the fidget: reindeer, with Runa, never caught",
  "2. Ante the dreamer: spruce, on Pekka's shoulders, caught at 01:40",
  "3. Oskar the stoic: pump, all alone, caught at 00:37",
]

// What the sheet has to say about one of the podium. `passed` is how many photographs are from
// before they were caught.
data Expected {
  title: Text,
  notes: [Text; 3],
  fate: Text,
  percents: [Int; 4],
  passed: Int,
  survived: Int,
}

const expected: [Expected; 3] = [
  Expected {
    title: "1. Sunna",
    notes: ["the fidget", "reindeer", "with Runa"],
    fate: "never caught",
    percents: [98, 93, 88, 83],
    passed: 4,
    survived: 180,
  },
  Expected {
    title: "2. Ante",
    notes: ["the dreamer", "spruce", "on Pekka's shoulders"],
    fate: "caught at 01:40",
    percents: [90, 85, 69, 64],
    passed: 2,
    survived: 100,
  },
  Expected {
    title: "3. Oskar",
    notes: ["the stoic", "pump", "all alone"],
    fate: "caught at 00:37",
    percents: [70, 75, 80, 85],
    passed: 1,
    survived: 37,
  },
]

test "each row's words, chart and photographs are those of its own rival and minute" {
  set_time_limit(120s)
  entries = podium()
  (page, view) = (sheet(entries, 7), view_for(entries))
  expect measure.has_words(
    page,
    caption,
    "Results for seed 7. A disguise survives until its likeness drops below 70%. The parents give up at 03:00.",
    margin,
    margin + 46,
  )
  for place, entry in entries {
    top = plate.title_height + place * (view.height + 44)
    check_notes(page, top, expected[place])
    check_shape(page, top, entry.shape)
    check_chart(page, top, entry, expected[place].survived)
    check_photographs(page, top, view, entry, expected[place])
  }
}

fn check_notes(page: Picture, top: Int, row: Expected) {
  expect measure.has_words(page, heading, row.title, margin, top + 16)
  for i, note in row.notes {
    expect measure.has_words(page, caption, note, margin, top + 54 + 20 * i)
  }

  verdict = Pen { size: 15.0, ink: if row.survived < 180 { alarm.ink } else { plate.ink } }
  expect measure.has_words(page, verdict, row.fate, margin, top + 120)
}

fn check_shape(page: Picture, top: Int, shape: Mask) {
  for y in 0..side {
    for x in 0..side {
      expect (page.at(margin + 278 + 2 * x, top + 136 - 2 * y).red < 128) == shape.has(x, y)
    }
  }
}

// A minute is 2 pixels wide, and a percent is 1 high.
fn check_chart(page: Picture, top: Int, entry: Entry, survived: Int) {
  floor = top + 250
  for minute, likeness in entry.likenesses {
    x = margin + 2 * minute + 1
    fill = if minute < survived { entry.rival.child.looks.paint } else { faint_ink }
    expect page.at(x, floor - 10) == fill.pixel()

    // The pass mark is drawn over the bars.
    height = List
      .filled_by(103, i => i)
      .last_where(i => not (69 <= i <= 71) and page.at(x, floor - i) == fill.pixel())
    expect height is some(pixels)
      and (pixels - likeness / 10).abs() <= if 690 <= likeness < 720 { 3 } else { 1 }
  }

  for hour, label in ["00h", "01h", "02h", "03h"] {
    expect measure.has_words(page, caption, label, margin + 120 * hour - 8, floor + 8)
  }

  expect page.at(margin + 1, floor - 70) != page.at(margin + 1, floor - 60)
  expect measure.has_words(page, caption, "70%", margin + 368, floor - 76)
}

fn check_photographs(page: Picture, top: Int, view: View, entry: Entry, row: Expected) {
  for column, time in ["00:00", "00:50", "01:40", "02:30"] {
    left = margin + notes_width + column * (view.width + gap)
    photo =
      render.photograph(scenery.house() + entry.disguise.solids(), sun.direction(50 * column), view)
    expect measure.has_picture(page, photo, left, top)

    pen = if column < row.passed { caption } else { alarm }
    label = "{time}  likeness {row.percents[column]}%"
    expect measure.has_words(page, pen, label, left, top + view.height + 9)
  }
}
