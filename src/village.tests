import ./measure
import ./samples
import ./solid { Ray }

test "no house, tree or neighbor takes a rival's sunlight" {
  entries = List.filled_by(12, i => samples.entry(u16(i)))
  rival = each(0..12)
  place = rival_place(rival)
  own = placed(entries[rival].disguise.solids(), place)
  for piece in model(entries) {
    for x in -5..=5 {
      beam = Ray {
        from: place + vec(0.25 * F64(x), 0.8, 0.1 - scenery.wall_distance),
        direction: sun.direction(0),
      }

      if piece.shape.entry(beam) is some(hit) and hit.distance > 0.0 { expect own.has(piece) }
    }
  }
}

test "the village's picture cuts off no rival, and no rival's shadow" {
  entries = List.filled(each(1, 2, 5, 12), samples.outlier(each(-1.0, 0.8)))
  var children = List<Solid>()
  for i, entry in entries {
    children.append(placed(entry.disguise.solids(), rival_place(i)))
  }

  houses = model(entries).filter(piece => not children.has(piece))
  expect measure.is_whole(children, houses, sun.midnight, view_for(entries.size))
}
