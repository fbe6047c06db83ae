// The whole gang along the lane at midnight, two to a house, with a parent around the last corner.
import vectors { vec2 }
import ./body { Arm, Pose }
import ./camera { View }
import ./contest { Entry }
import ./figure { Figure }
import ./gang
import ./geometry { Vec, vec }
import ./picture { Picture, point }
import ./plate { margin, title_height }
import ./render
import ./scenery
import ./solid { Solid }
import ./sun

fn house_place(house: Int) -> Vec { vec(9.4 * F64(house), 0.0, -1.6 * F64(house)) }

fn rival_place(rival: Int) -> Vec {
  house_place(rival / 2) + vec(3.4 * F64(rival % 2) - 0.3, 0.0, 0.0)
}

fn placed(solids: [Solid], place: Vec) -> List<Solid> { solids.map(piece => piece.shifted(place)) }

fn model(entries: [Entry]) -> List<Solid> {
  var solids = List<Solid>()
  houses = entries.size.ceil_div(2)
  for house in 0..houses {
    trees = scenery.spruce(vec(-3.7, 0.0, -3.0), 3.0) + scenery.spruce(vec(5.5, 0.0, -7.2), 4.0)
    solids.append(placed(scenery.house() + trees, house_place(house)))
  }

  for i, entry in entries {
    solids.append(placed(entry.disguise.solids(), rival_place(i)))
  }

  solids + peering_parent(house_place(houses - 1) + vec(5.1, 0.0, -2.9)).solids()
}

fn peering_parent(spot: Vec) -> Figure {
  shading_eyes = Arm { swing: 2.1, spread: 0.6, twist: 1.2, bend: 2.0 }
  on_hip = Arm { spread: 0.8, twist: 1.5, bend: 1.6 }
  standing = body.standing(gang.parent.build, spot, 0.0)
  Figure {
    looks: gang.parent,
    pose: Pose { ..standing, lean: 0.4, nod: -0.3, look: -0.3, arms: [on_hip, shading_eyes] },
  }
}

fn view_for(rivals: Size) -> View {
  lens = plate.lane_camera(90.0)
  far_end = lens.project(house_place((rivals - 1) / 2)) / lens.scale
  lens.view(vec2(-2.6, -1.4 - far_end.y), vec2(10.2 + far_end.x, 5.5))
}

pub fn sheet(entries: [Entry]) -> Picture {
  require entries.size > 0

  view = view_for(entries.size)
  var page =
    plate.titled(view.width, view.height, "The village at midnight", "Nobody here but shadows")
  page.paste(
    render.photograph(model(entries), sun.direction(sun.midnight), view),
    margin,
    title_height,
  )
  for i, entry in entries {
    feet = point(margin, title_height) + view.anchor + view.camera.project(rival_place(i))
    plate.caption.write(edit page, entry.rival.child.name, feet + point(-24, 30))
  }

  page
}
