// Helpers for tests that play the viewer's part in a session, with no browser.
import shading { Vec2, vec2 }
import ./camera { Camera }
import ./opening { crown_of, jackalberry, waterberry }
import ./report { Mood }
import ./savanna
import ./session { Session }
import ./tap { Tap, Tool }
import ./world { World }

// ## Beginning

// A world that has had no head start, which is much quicker to make than the opening scene.
pub fn fresh_session() -> Session {
  Session { world: World(1), camera: Camera(savanna.size / 2, vec2(800, 600)) }
}

// The opening scene, this many seconds on.
pub fn session_at(seconds: F32) -> Session {
  var session = Session(vec2(1280, 800))
  session.advance(seconds, :normal)
  session
}

// Two with the alpha against four without, in the opening scene, just after Go.
pub fn staged_session() -> Session {
  var session = session_at(0)
  tap_tree(edit session, :stage, waterberry, times: 2)
  tap_tree(edit session, :stage, jackalberry, times: 4)
  session.grant(:change(:put_alpha(waterberry)))
  session.grant(:go)
  session
}

// ## Tapping

// Picks the tool, unless it's in hand, and taps a second after the last tap.
pub fn tap_at(edit session: Session, tool: Tool, at: Vec2) {
  if session.tool != tool { session.grant(:pick(tool)) }
  time = (session.last_tap?.1.time else 0) + 1000
  session.grant(:tap(Tap { pixel: session.camera.to_window(at), time }))
}

pub fn tap_tree(edit session: Session, tool: Tool, tree: Size, times: Int = 1) {
  for _ in 0..times { tap_at(edit session, tool, crown_of(session, tree)) }
}

// ## Waiting

pub fn run_until(edit session: Session, is_done: fn(Session) -> Bool) {
  for _ in 0..3000 {
    if is_done(session) { return }
    session.advance(0.1, :normal)
  }

  panic("it didn't happen in five minutes")
}

// Goes on until this run has just begun.
pub fn run_to(edit session: Session, run: Size) {
  run_until(
    edit session,
    now => now.world.staging.progress(now.world.watched_troop()) == :running(run),
  )
}

// Whether the watched troop comes to be in this mood within a minute.
pub fn comes_to(edit session: Session, mood: Mood) -> Bool {
  for _ in 0..600 {
    if session.report().mood == mood { return true }
    session.advance(0.1, :normal)
  }

  false
}

// ## Reading

// Each party's number in the live count.
pub fn tally(session: Session) -> List<Size> {
  session.report().parties.map(party => party.supporters)
}

// The tree and the supporters of each party in the line-up.
pub fn parties_in(session: Session) -> List<(Size, Size)> {
  session.world.staging.line_up.parties.map(party => (party.tree, party.supporters))
}
