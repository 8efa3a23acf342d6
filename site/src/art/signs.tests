import ../rules/campaign { levels }
import ../rules/design_helpers { belt, made, rail, random_design, tangle }
import ../rules/parts { Body, Engine }
import ./shapes { body_shape, engine_shape, mount }
import ./solids { Solid, facets }

// The corners of all that's drawn of a shape, when it stands at a point.
fn corners(shape: [Solid], at: Point, heading: F64, scale: F64 = 1.0) -> List<Pixel> {
  origin = at.on_screen()
  var found = List<Pixel>()
  for facet in facets(shape, heading) {
    for pair in facet.points.words() {
      [some(x), some(y)] =
        pair.split(',').list().map(it => it.to_float())[..] else panic("not a point")
      found.push(Pixel { x: origin.x + x * scale, y: origin.y + y * scale })
    }
  }

  found
}

// The same for every body, engine and car that could rest at one of a loop's stops.
fn anything_at(plan: Plan, line: Line, stop: Size) -> List<Pixel> {
  pose = pose_on(line, stop, 0.0)
  (low, heading) = (pose.place.at_height(belt_height), pose.heading)
  if line.deck == :floor {
    return Engine.all.flat_map(engine => corners(engine_shape(engine), low, heading))
  }

  can_be_bolted =
    plan.lines.any(other => other.deck == :floor and other.stops.has(line.stops[stop]))
  var found = List<Pixel>()
  for body in Body.all {
    found.append(corners(body_shape(body), low.at_height(hanging_height), heading))
    if not can_be_bolted { continue }
    found.append(corners(body_shape(body), low, heading))
    mounted = low.plus(mount(body).turned(heading))
    for engine in Engine.all {
      found.append(corners(engine_shape(engine), mounted, heading, scale: 0.7))
    }
  }

  found
}

fn check_discs(plan: Plan) {
  discs = signposts(plan).map(post => post.disc)
  for line in plan.lines {
    for stop in 0..line.stops.size {
      drawn = anything_at(plan, line, stop)
      expect not drawn.is_empty()
      for disc in discs {
        expect drawn.all(corner => corner.distance_to(disc) > disc_radius + 2.0)
      }
    }
  }
}

// A daily level has one of these floors too.
test "no part of any kind touches a letter's disc, at any stop of any floor" {
  check_discs(levels[each(0..levels.size)].plan)
}

test "no part touches a letter's disc on a floor from the Workshop" (seed: u32) {
  set_time_limit(120s)
  check_discs(random_design(seed).blueprint.plan())
}

test "no part touches a letter's disc on the most crowded floors, whose picture grows" {
  loops = each(
    tangle(),
    [rail((1, 1), (4, 4)), belt((1, 1), (4, 4)), rail((2, 2), (3, 3)), belt((2, 2), (3, 3))],
    [rail((2, 2), (3, 3)), rail((4, 2), (5, 3)), rail((1, 1), (6, 4)), belt((1, 1), (6, 4))],
    [belt((1, 1), (2, 2))],
  )
  plan = made(loops).blueprint.plan()
  check_discs(plan)
  posts = signposts(plan)
  [some(left), some(top), some(width), some(height)] =
    view_box(plan, posts).words().list().map(it => it.to_float())[..] else panic("not a box")
  box = layout.Bounds { left, top, width, height }
  expect posts.all(post => box.holds(post.disc, disc_radius - 1.0))
}

test "each letter's arm is on its own loop, and its disc is off every other loop and disc" {
  plan = levels[each(0..levels.size)].plan
  posts = signposts(plan)
  expect posts.size == plan.lines.size
  for i, post in posts {
    with_a_twin = Plan { ..plan, lines: plan.lines + [plan.lines[i]] }
    expect gap_to_others(with_a_twin, i, post.foot) < 0.0

    // An arm is 10 wide.
    expect gap_to_others(plan, i, post.foot) > 5.0
    expect gap_to_others(plan, i, post.disc) > disc_radius + 10.0
    expect posts[..i].all(other => other.disc.distance_to(post.disc) > 100.0)
  }
}
