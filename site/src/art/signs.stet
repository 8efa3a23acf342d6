// Where each loop's letter goes. It's on a disc beside the loop, and an arm joins the two.
import ../rules/plan { Cell, Deck, Line, Plan }
import ./camera { Pixel, Point }
import ./layout { belt_height, center_of, hanging_height, pose_on, rail_height, screen_bounds }

// With its rim.
pub const disc_radius = 17.5

// However it's turned, a part is drawn within these distances of a point a little above its base.
const engine_reach = 34.0
const car_reach = 46.0
const part_middle = 20.0

// `foot` is where the arm leaves the loop.
pub data Signpost { foot: Pixel, disc: Pixel }

table track_height(deck: Deck) -> F64 {
  :overhead => rail_height
  :floor    => belt_height
}

table half_width(deck: Deck) -> F64 {
  :overhead => 3.0
  :floor    => 30.0
}

table arm_length(deck: Deck) -> F64 {
  :overhead => 55.0
  :floor    => 85.0
}

// How much longer an arm is made when a crowded floor leaves its disc no room.
const arm_step = 20.0

// One for each loop.
pub fn signposts(plan: Plan) -> List<Signpost> {
  plates = plan.zones().map(zone => zone.0)
  var posts = List<Signpost>()
  for line in 0..plan.lines.size { posts.push(signpost(plan, plates, posts, line)) }
  posts
}

// The arm grows until there's a place where the disc is in the clear, as there must be beyond the
// floor's edge. Of those places it takes one within the picture, then one where the loop is least
// hidden by plates, and then the one that's farthest from the other loops. That's measured on the
// screen, where a rail is well above its own squares.
fn signpost(plan: Plan, plates: [Cell], posts: [Signpost], own: Size) -> Signpost {
  (line, picture) = (plan.lines[own], screen_bounds(plan))
  var length = arm_length(line.deck)
  loop {
    clear = places_beside(line, length)
      .filter(((_, post)) => is_in_the_clear(plan, plates, posts, own, post.disc))
    best = clear.max_by(((stop, post)) => {
      ends = [line.stops[stop], line.stops[line.stop_after(stop, 1)]]
      hidden = if line.deck == :floor { ends.count(cell => plates.has(cell)) } else { 0 }
      room = min(gap_to_others(plan, own, post.foot), gap_to_others(plan, own, post.disc))
      (picture.holds(post.disc, disc_radius), -hidden, room.to_int_clamped())
    })

    if best is some((_, post)) { return post }
    length += arm_step
  }
}

// The part of the screen that holds the factory and its letters.
pub fn view_box(plan: Plan, posts: [Signpost]) -> Text {
  var box = screen_bounds(plan)
  for post in posts { box = box.grown_to_hold(post.disc, disc_radius) }
  [box.left, box.top, box.width, box.height].map(length => length.to_fixed(0)).join(" ")
}

// To each side of the track, halfway from each stop to the next.
fn places_beside(line: Line, length: F64) -> List<(Size, Signpost)> {
  var places = List<(Size, Signpost)>()
  for stop in 0..line.stops.size {
    pose = pose_on(line, stop, 0.5)
    foot = pose.place.at_height(track_height(line.deck))
    for side in [-1.0, 1.0] {
      arm = Point { x: 0.0, y: side * length }.turned(pose.heading)
      places.push((stop, Signpost { foot: foot.on_screen(), disc: foot.plus(arm).on_screen() }))
    }
  }

  places
}

// Whether a disc is apart from wherever a part can stop, and from the other loops and discs.
fn is_in_the_clear(plan: Plan, plates: [Cell], posts: [Signpost], own: Size, disc: Pixel) -> Bool {
  for line in plan.lines {
    for cell in line.stops {
      base = if line.deck == :overhead { hanging_height } else { belt_height }
      reach = if line.deck == :overhead or plates.has(cell) { car_reach } else { engine_reach }
      middle = center_of(cell).at_height(base + part_middle).on_screen()
      if middle.distance_to(disc) < reach + disc_radius { return false }
    }
  }

  (plan.lines.size == 1 or gap_to_others(plan, own, disc) > disc_radius + 10.0)
    and posts.all(post => post.disc.distance_to(disc) > 4.0 * disc_radius)
}

// How far a point of the screen is from the edge of any loop but `own`.
fn gap_to_others(plan: Plan, own: Size, at: Pixel) -> F64 {
  var gaps = List<F64>()
  for i, line in plan.lines {
    if i == own { continue }
    for stop in 0..line.stops.size {
      for progress in [0.0, 0.25, 0.5, 0.75] {
        place = pose_on(line, stop, progress).place.at_height(track_height(line.deck))
        gaps.push(place.on_screen().distance_to(at) - half_width(line.deck))
      }
    }
  }

  gaps.min() else 0.0
}
