import shading { vec2 }

test "a track dims steadily, and is gone at seven minutes" {
  expect strength_after(0) == 1 and strength_after(210).is_near(0.5, 0.01)
  for second in 0..420 {
    expect strength_after(F64(second + 1)) < strength_after(F64(second))
  }

  expect strength_after(420) == 0 and strength_after(1e6) == 0
}

// The strokes that would be drawn, whether or not they're in a batch yet.
fn Trails.stroke_count(self) -> Int {
  @recent.size + @batches.sum(batch => Int(batch.strokes.size))
}

fn one_mark() -> List<Mark> {
  [Mark { from: vec2(0, 0), to: vec2(5, 0), ink: :compromise }]
}

// A frame may be a sixtieth of a second of the world's time, or two seconds at fast forward.
test "a track is kept for seven minutes at any frame rate, and then let go" {
  frame = each(1.0 / 60.0, 0.25, 2.0)
  var trails = Trails(), now = 1000.0 + each(0.0, 1.0)
  trails.add([], 1000)
  trails.add(one_mark(), now)
  laid_at = now
  while now - laid_at < 419 - frame {
    now += frame
    trails.add([], now)
    expect trails.stroke_count() == 1
  }

  while now - laid_at < 430 {
    now += frame
    trails.add([], now)
  }

  expect trails.stroke_count() == 0
}

test "an hour of tracks takes no more room than seven minutes of them" {
  var trails = Trails()
  for second in 0..=3600 { trails.add(one_mark(), F64(second)) }
  expect trails.stroke_count() == 420 and trails.batches.size == 140
}
