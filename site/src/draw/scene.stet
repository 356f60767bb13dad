// Draws the world, from the ground up.
import browser
import gpu
import graphics { Frame, RenderPass }
import shading { black }
import ../camera { Camera }
import ../dilemma { dilemma_of }
import ../session { Session }
import ../world { World }
import ./baboons { BaboonFigure }
import ./colors
import ./ground
import ./guides { Beacon, Halo, Wedge }
import ./rings { Ring }
import ./rocks
import ./trails { Trails, track_light }
import ./trees { TreeFigure }

pub fn draw(canvas: HTMLCanvasElement, session: Session, edit trails: Trails) {
  world = session.world
  camera = session.camera
  var frame = Frame(canvas)
  pixel = camera.pixel_size(frame.height)
  time = F32(world.time) - world.lag
  older = trails.older_light(frame, camera)
  newer = trails.newer_light(edit frame, camera, world.unfinished_marks())
  frame.render_to_screen(black, (edit pass) => {
    pass.camera = camera.view()
    pass.fill(fragment => {
      ground.color_at(fragment.position_2d(), pixel, time) + track_light(older, newer, fragment.uv)
    })

    draw_ripples(edit pass, world, camera, pixel)
    draw_guides(edit pass, session, pixel)
    draw_rocks(edit pass, world, camera, pixel)
    draw_beacon(edit pass, session, pixel)
    if session.tool == :stage { draw_halos(edit pass, session, pixel) }
    draw_baboons(edit pass, world, camera, pixel)
    draw_trees(edit pass, world, camera, pixel, time)
  })
}

fn draw_ripples(edit pass: RenderPass, world: World, camera: Camera, pixel: F32) {
  in_view = world.ripples.filter(ripple => camera.sees(ripple.at, ripple.reach))
  pass.draw_quads(
    gpu.Buffer.of(in_view.map(ripple => Ring(ripple))),
    :add,
    ring => ring.quad(pixel),
    (fragment, ring) => ring.color_at(fragment.position_2d(), pixel),
  )
}

fn draw_guides(edit pass: RenderPass, session: Session, pixel: F32) {
  world = session.world
  troop = world.watched_troop()
  var lines = guides.ring_around(troop.home)
  if dilemma_of(troop, world.orchard, lag: world.lag) is some(dilemma) {
    lines.append(guides.strokes_of(dilemma, world.limit))
    pass.draw_quads(
      gpu.Buffer.of([Wedge(dilemma, world.limit)]),
      :add,
      wedge => wedge.quad(),
      (fragment, wedge) => wedge.color_at(fragment.position_2d(), pixel),
    )
  }

  pass.draw_quads(
    gpu.Buffer.of(lines),
    :add,
    stroke => stroke.quad(pixel),
    (fragment, stroke) => stroke.light_at(fragment.uv, pixel).opaque(),
  )
}

fn draw_beacon(edit pass: RenderPass, session: Session, pixel: F32) {
  pass.draw_quads(
    gpu.Buffer.of([Beacon(session.world.watched_troop().home, session.camera)]),
    :premultiplied,
    beacon => beacon.quad(),
    (fragment, beacon) => beacon.color_at(fragment.position_2d(), pixel),
  )
}

fn draw_halos(edit pass: RenderPass, session: Session, pixel: F32) {
  pass.draw_quads(
    gpu.Buffer.of(session.world.ringed_trees().map(tree => Halo(tree, session.camera))),
    :premultiplied,
    halo => halo.quad(),
    (fragment, halo) => halo.color_at(fragment.position_2d(), pixel),
  )
}

fn draw_rocks(edit pass: RenderPass, world: World, camera: Camera, pixel: F32) {
  homes = world.troops.map(troop => troop.home).filter(home => camera.sees(home, 20))
  pass.draw_quads(
    gpu.Buffer.of(homes),
    :premultiplied,
    home => rocks.quad(home),
    (fragment, home) => rocks.color_at(home, fragment.position_2d(), pixel),
  )
}

fn draw_trees(edit pass: RenderPass, world: World, camera: Camera, pixel: F32, time: F32) {
  in_view = world.orchard.trees.filter(tree => tree.growth > 0 and camera.sees(tree.at, 25))
  pass.draw_quads(
    gpu.Buffer.of(in_view.map(tree => TreeFigure(tree))),
    :premultiplied,
    tree => tree.quad(),
    (fragment, tree) => tree.color_at(fragment.position_2d(), pixel, time),
  )
}

fn draw_baboons(edit pass: RenderPass, world: World, camera: Camera, pixel: F32) {
  var figures = List<BaboonFigure>()
  for troop in world.troops {
    for member, baboon in troop.baboons {
      if camera.sees(baboon.at, 8) {
        figures.push(BaboonFigure(baboon, colors.cause_of(troop, member, world.orchard), world.lag))
      }
    }
  }

  // Those who are lower in the picture are nearer. From far off, it makes no difference.
  if camera.zoom > 1.5 { figures.sort_by(figure => figure.feet.y.ordered_bits()) }
  pass.draw_quads(
    gpu.Buffer.of(figures),
    :premultiplied,
    figure => figure.quad(),
    (fragment, figure) => figure.color_at(fragment.position_2d(), pixel),
  )
}
