import ../rules/helpers { after, side_by_side }

fn describe(frame: Frame) -> List<Text> {
  frame.sprites()
    .map(sprite => {
      kind = match sprite.load {
        :body(_) => "body"
        :engine(_) => "engine"
        :car(_) => "car"
      }

      "{kind} {sprite.pose.place.x} {sprite.pose.place.y} {sprite.pose.place.z}"
    })
    .sorted()
}

fn during(done: Str, next: Str, time: F64) -> Frame {
  from = after(side_by_side(".L......", "L....T.."), done)
  Frame { from, to: after(from, next), time }
}

test "only the loop that was advanced travels, and the parts join when it has stopped" {
  expect describe(during("", "A", 120.0)) == ["body 150 0 36", "engine 200 0 5", "engine 400 100 5"]
  expect describe(during("", "A", 460.0)) == ["car 200 0 5", "engine 400 100 5"]
}

test "a car carries the other loop's parts along" {
  expect describe(during("A", "A", 120.0)) == ["car 200 50 5", "engine 400 50 5"]
}

test "a car is drawn until it has finished leaving, and never afterward" {
  leaving = during("AA", "A", 680.0)
  expect leaving.length() == leaving_ends
    and leaving.sprites().any(sprite => sprite.departure == 0.5)
  expect describe(at_rest(leaving.to)) == ["engine 300 0 5"]
  expect describe(during("AAA", "B", 120.0)) == ["engine 250 0 5"]
}
