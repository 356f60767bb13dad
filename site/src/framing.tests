import shading { vec2 }
import extra/gestures { Motion }
import ./opening { jackalberry, waterberry }
import ./session { Session }
import ./viewer { fresh_session, staged_session, tap_at }

test "watching a distant troop brings the camera to it" {
  var session = fresh_session()
  home = session.world.troops[200].home
  tap_at(edit session, :watch, home + vec2(4, 4))
  for _ in 0..30 { session.advance(0.1, :paused) }
  expect session.world.watched == 200 and session.camera.sees(home, 0)
}

// What a phone's panels leave, with a card of this height.
fn below_card(height: F32) -> Area {
  Area { middle: vec2(195, (height + 570) / 2), size: vec2(366, 570 - height) }
}

// Whether the whole of a tree or a rock here is clear of the panels.
fn Session.shows(self, at: Vec2) -> Bool {
  clearing = @framing.clearing else return false
  spare = clearing.size / 2 - (@camera.to_window(at) - clearing.middle).abs()
  min(spare.x, spare.y) >= 12 * @camera.zoom
}

test "on a phone, picking Stage shows any troop's rock and all of the trees that it may use" {
  var session = fresh_session()
  session.framing.clearing = below_card(260)
  session.camera.resize(vec2(390, 760))
  for troop in copy session.world.troops {
    tap_at(edit session, :watch, troop.home)
    session.grant(:pick(:stage))
    session.advance(3, :paused)
    expect session.shows(troop.home) and session.camera.zoom > 1
    expect session.world.ringed_trees().all(tree => session.shows(tree.middle()))
  }
}

test "from Go, the debate is kept out from under a growing card, until the viewer moves the view" {
  var session = staged_session()
  session.camera.resize(vec2(390, 760))
  spots = [waterberry, jackalberry].map(tree => session.world.orchard.trees[tree].middle())
  for height in [200, 300, 400] {
    session.framing.clearing = below_card(F32(height))
    session.advance(3, :paused)
    expect session.shows(session.world.watched_troop().home)
      and spots.all(spot => session.shows(spot))
  }

  // It doesn't bob up and down as the live count comes and goes.
  still = copy session.camera
  session.framing.clearing = below_card(370)
  session.advance(3, :paused)
  expect session.camera == still

  session.grant(:zoom_by(4))
  session.advance(3, :paused)
  expect session.camera.zoom == still.zoom * 4

  tap_at(edit session, :watch, session.world.watched_troop().home)
  session.advance(3, :paused)
  expect session.shows(session.world.watched_troop().home)
    and spots.all(spot => session.shows(spot))
}

// Some phones' windows, and about what their panels leave.
const phones = [
  (vec2(320, 568), Area { middle: vec2(160, 240), size: vec2(296, 220) }),
  (vec2(568, 320), Area { middle: vec2(410, 70), size: vec2(290, 120) }),
  (vec2(844, 390), Area { middle: vec2(570, 130), size: vec2(520, 240) }),
  (vec2(390, 760), below_card(170)),
]

fn Session.shows_troop(self) -> Bool {
  @shows(@world.watched_troop().home) and @world.watched_troop().baboons.all(baboon => {
    baboon.trees_in_mind().all(tree => @shows(@world.orchard.trees[tree].middle()))
  })
}

test "on a phone, Watch shows any troop's rock and all of the trees that it has in mind" {
  (window, clearing) = phones[each(0..phones.size)]
  var session = fresh_session()
  session.lay_out(window, clearing)
  for troop in copy session.world.troops {
    tap_at(edit session, :watch, troop.home)
    session.advance(3, :paused)
    expect session.world.watched_troop().home == troop.home and session.shows_troop()
    expect session.camera.zoom > 0.5
  }
}

type Few = Int where 0 <= it < 4

type Doing =
  | turn(phone: Few)
  | grow_card(rows: Few)
  | pick(Tool)
  | tap(place: u8)
  | go
  | stop
  | drag
  | zoom

test "a phone keeps the troop in view whatever the viewer does, until they move the view" (
  doings: List<Doing>,
) {
  set_time_limit(2m)
  var session = fresh_session(), tool = Tool.plant, phone = phones[0], is_moved = false
  for doing in [Doing.turn(0)] + doings {
    (earlier, window) = (copy session.camera, copy session.camera.window)
    var may_move = not is_moved
    match doing {
      :turn(number) => {
        phone = phones[number]
        session.lay_out(phone.0, phone.1)
      }
      :grow_card(rows) => {
        lost = vec2(0, F32(rows) * 18)
        session.lay_out(phone.0, Area {
          middle: phone.1.middle + lost / 2,
          size: phone.1.size - lost,
        })
      }
      :pick(picked) => {
        (tool, may_move) = (picked, may_move or picked == :stage)
        session.grant(:pick(picked))
      }
      :tap(place) => {
        trees = session.world.ringed_trees()
        tap_at(edit session, tool, match tool {
          :plant => session.world.watched_troop().home + shading.direction(F32(place)) * 120
          :watch => session.world.troops[place % 235].home
          _ if trees.is_empty() => session.world.watched_troop().home
          _ => trees[place % trees.size].middle()
        })

        if tool == :watch { (is_moved, may_move) = (false, true) }
        if tool == :stage { may_move = false }
      }
      :go => session.grant(:go)
      :stop => session.grant(:stop)
      :drag => session.grant(:move(Motion { x: 0, y: 0, dx: 90, dy: -150 }))
      :zoom => session.grant(:zoom_by(2))
    }

    session.advance(3, :paused)
    if doing is :drag | :zoom { is_moved = true }
    is_staged = session.world.staging.is_on
    if not (may_move or is_staged or doing is :drag | :zoom) {
      expect session.camera.center == earlier.center
    }

    // The card may grow over a tree while a line-up is tapped out.
    is_fresh = doing is :pick(_) or session.camera.window != window
    if not is_moved and (tool != :stage or is_staged or is_fresh) { expect session.shows_troop() }
  }
}

test "a window with no room between its panels doesn't zoom out to look for some" {
  var session = Session(vec2(320, 256))
  opening = copy session.camera
  session.lay_out(vec2(320, 256), Area { middle: vec2(160, 60), size: vec2(296, 0) })
  session.advance(3, :paused)
  expect session.camera == opening
}

test "in a large window, the view stays where the opening and Watch put it" {
  var session = Session(vec2(1280, 800))
  opening = copy session.camera
  clearing = Area { middle: vec2(490, 388), size: vec2(956, 600) }
  session.lay_out(vec2(1280, 800), clearing)
  tap_at(edit session, :plant, session.world.watched_troop().home + vec2(120, 20))
  session.advance(3, :paused)
  expect session.status.told_with(:plant) is some(:planted(_, _)) and session.camera == opening

  for number in 0..235 by 10 {
    tap_at(edit session, :watch, session.world.troops[number].home)
    goal = copy session.camera.goal
    session.advance(3, :paused)
    expect session.camera.center == goal?.center and session.camera.zoom == 4
  }
}
