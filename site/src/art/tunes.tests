import ../rules/helpers { after, side_by_side }

fn last_cues(bodies: Str, engines: Str, done: Str) -> List<Cue> {
  from = after(side_by_side(bodies, engines), done)
  cues_for(from, after(from, "A"), Orders {})
}

test "each kind of move has its own sounds" {
  expect last_cues("L.......", "L.......", "") == [:travel]
  expect last_cues("L.......", "L.......", "A") == [:travel, :bolt]
  expect last_cues("L.......", "L.......", "AAA") == [:travel, :victory]
  expect last_cues("L....T..", "L.......", "AAA") == [:travel, :delivery]
  expect last_cues("L.......", "T.......", "A") == [:travel, :bolt, :blunder]
  expect last_cues("L.......", "T.......", "AA") == [:travel]
}
