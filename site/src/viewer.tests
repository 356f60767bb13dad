// Helpers for tests that play the viewer's part in a session, with no browser.
import shading { Vec2, vec2 }
import ./camera { Camera }
import ./opening { crown_of, jackalberry, waterberry }
import ./savanna
import ./session { Session }
import ./tap { Tap, Tool }
import ./world { World }

// A world that has had no head start, which is much quicker to make than the opening scene.
pub fn fresh_session() -> Session {
  Session { world: World(1), camera: Camera(savanna.size / 2, vec2(800, 600)) }
}

// The opening scene, this many seconds on.
pub fn session_at(seconds: F32) -> Session {
  var session = Session(vec2(1280, 800))
  session.advance(seconds, :normal)
  session
}

// Two with the alpha against four without, in the opening scene, just after Go.
pub fn staged_session() -> Session {
  var session = session_at(0)
  tap_tree(edit session, :stage, waterberry, times: 2)
  tap_tree(edit session, :stage, jackalberry, times: 4)
  session.grant(:change(:put_alpha(waterberry)))
  session.grant(:go)
  session
}

// Picks the tool, unless it's in hand, and taps a second after the last tap.
pub fn tap_at(edit session: Session, tool: Tool, at: Vec2) {
  if session.tool != tool { session.grant(:pick(tool)) }
  time = (session.last_tap?.1.time else 0) + 1000
  session.grant(:tap(Tap { pixel: session.camera.to_window(at), time }))
}

pub fn tap_tree(edit session: Session, tool: Tool, tree: Size, times: Int = 1) {
  for _ in 0..times { tap_at(edit session, tool, crown_of(session, tree)) }
}
