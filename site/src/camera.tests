fn centered() -> Camera { Camera(savanna.size / 2, vec2(800, 600)) }

test "what's under the pointer stays under it through a drag and a pinch" {
  var camera = centered()
  held = camera.to_world(vec2(100, 450))
  camera.follow(Motion { x: 130, y: 400, dx: 30, dy: -50, scale: 1.7 })
  expect (camera.to_window(held) - vec2(130, 400)).length() < 0.01
  expect camera.zoom.is_near(centered().zoom * 1.7, 0.001)
}

test "the savanna can't be dragged out of sight, or zoomed without end" {
  var camera = centered()
  camera.follow(Motion { x: 0, y: 0, dx: 1e6, dy: -1e6, scale: 1e6 })
  expect camera.zoom == closest and camera.sees(vec2(0, savanna.size.y), 0)
}

test "gliding all the way out ends with the whole savanna in view" {
  var camera = centered()
  camera.glide_to(vec2(0, 0), 0)
  for _ in 0..180 { camera.step(1.0 / 60.0) }
  expect camera.sees(vec2(0, 0), 0) and camera.sees(savanna.size, 0)
  expect camera.goal is none and not camera.can_zoom_out()
}
