// The minutes that a wall sheet shows, and what the parents made of a rival in each.
import json { Json }
import ./contest { Entry, clock, night_minutes }
import ./mask { Likeness }

pub type Minute = Int where 0 <= it < night_minutes

pub type Time = at(Minute) | caught

pub Time is Shown {
  fn text(self) -> Text {
    match self {
      :at(minute) => clock(minute)
      :caught => "caught"
    }
  }
}

pub Time is FromText {
  misfit = "must be HH:MM, from 00:00 to 02:59, or caught"

  fn read(text: Str) -> Time? {
    if text == "caught" { return :caught }
    for minute in 0..night_minutes {
      if clock(minute) == text { return :at(minute) }
    }

    none
  }
}

pub fn Time.minute(self, entry: Entry) -> Minute {
  require entry.likenesses.size == night_minutes
  claim if self is :at(minute) { result == minute }

  // `caught` is the first minute under 70%, or 02:59 if there's none.
  claim if self is :caught {
    (every minute in 0..result { entry.likenesses[minute] >= 700 })
      and (entry.likenesses[result] < 700 or result == 179)
  }

  match self {
    :at(minute) => minute
    :caught => min(entry.minutes_survived(), night_minutes - 1)
  }
}

// What the guide says of one row of a wall sheet.
pub data Row { time: Text, likeness: Likeness, caught: Bool }

pub Row is Json

pub fn Row.new(entry: Entry, minute: Minute) -> Row {
  require entry.likenesses.size == night_minutes
  claim result.time == clock(minute) and result.likeness == entry.likenesses[minute]

  // Nobody is called caught before their shadow has failed, or free again after it has.
  claim result.caught == any earlier in 0..=minute { entry.likenesses[earlier] < 700 }

  Row {
    time: clock(minute),
    likeness: entry.likenesses[minute],
    caught: minute >= entry.minutes_survived(),
  }
}
