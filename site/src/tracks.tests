import shading { direction, vec2 }
import ./dice { Dice }

// The marks from a walk of ten seconds at six paces a second, turning this much at each step.
fn marks_of_a_walk(turn: F32, ink: Ink?) -> List<Mark> {
  var dice = Dice(1), pen = Pen {}, marks = List<Mark>()
  var walker = Baboon { ..Baboon(0, vec2(0, 0), 0, edit dice), at: vec2(0, 0) }
  for step in 0..=100 {
    if pen.follow(walker, if step < 100 { ink } else { none }) is some(mark) { marks.push(mark) }
    walker.velocity = direction(F32(step) * turn) * 6
    walker.step(0.1)
  }

  marks
}

test "a track is unbroken, and as long as the walk" {
  marks = marks_of_a_walk(each(0.0, 0.05), :compromise)
  for next in 1..marks.size { expect marks[next].from == marks[next - 1].to }

  var length: F32 = 0
  for mark in marks { length += (mark.to - mark.from).length() }
  expect length.is_near(60, 0.5)
}

test "a straight walk takes few marks, and a curve takes more" {
  expect marks_of_a_walk(0, :compromise).size <= 6
  expect marks_of_a_walk(0.05, :compromise).size > 12
}

test "a walk with no ink leaves nothing" { expect marks_of_a_walk(0.05, none).is_empty() }
