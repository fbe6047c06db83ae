import ./measure
import ./samples
import ./scenery

test "no photograph cuts off a child, a prop or a shadow" {
  entry = each(samples.awkward())
  for minute in photo_minutes {
    expect measure.is_whole(entry.disguise.solids(), scenery.house(), minute, view_for([entry]))
  }
}
