import ./samples

test "every time on the clock is read as its minute, up to 02:59" {
  for hour in 0..30 {
    for minute in 0..100 {
      time = Time.read("{hour.zero_pad(2)}:{minute.zero_pad(2)}")
      expect if hour < 3 and minute < 60 {
        time is some(:at(read)) and read == 60 * hour + minute
      } else {
        time is none
      }
    }
  }
}

expect Time.read("caught") == :caught

expect Time.read(
  each(
    "",
    "0:30",
    "00:5",
    "0030",
    "000:30",
    "00:30:00",
    "+0:30",
    "-0:00",
    " 00:30",
    "00.30",
    "Caught",
  )
) == none

test "a rival stays caught, even if the likeness recovers" {
  var entry = samples.found(0)
  (entry.likenesses[60], entry.likenesses[61]) = (700, 699)
  expect Time.caught.minute(entry) == 61 and Time.at(5).minute(entry) == 5
  expect Row(entry, 60) == Row { time: "01:00", likeness: 700, caught: false }
  expect Row(entry, 61) == Row { time: "01:01", likeness: 699, caught: true }
  expect Row(entry, 62) == Row { time: "01:02", likeness: 1000, caught: true }
}

test "a rival who's never caught is shown at 02:59, and is still free" {
  var entry = samples.found(0)
  expect Row(entry, Time.caught.minute(entry))
    == Row { time: "02:59", likeness: 1000, caught: false }

  entry.likenesses[179] = 0
  expect Row(entry, Time.caught.minute(entry)) == Row { time: "02:59", likeness: 0, caught: true }
}
