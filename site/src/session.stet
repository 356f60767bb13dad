// The world together with the viewer's place in it. The page sends requests here, so all that a
// viewer can do is plain code that a test can call.
import shading { Vec2 }
import extra/gestures { Motion }
import ./camera { Area, Camera }
import ./choice { Limit }
import ./compass
import ./framing { Cue, Framing, middle_of_range }
import ./lineup { Change, Refusal }
import ./naming { name_of }
import ./orchard { Species, Tree }
import ./outcome { Outcome, Status }
import ./report { Report, StagingReport, listed_trees, report_on, report_on_staging }
import ./savanna
import ./tap { Tap, Tool }
import ./troop { Troop }
import ./world { World }

pub table Pace | speed: F32 {
  paused       | 0
  normal       | 1
  fast         | 8
}

pub type Request =
  | pick(Tool)
  | tap(Tap)
  | move(Motion)
  | zoom_by(F32)
  | set_limit(Limit)
  | sweep
  | aim_at_next_tree(cross: Vec2)
  | change(Change)
  | go
  | stop
  | call_home

pub data Session {
  world: World,
  camera: Camera,
  framing: Framing = Framing(),
  tool: Tool = :plant,
  status: Status = Status(),
  wants_sweeping: Bool = false,
  last_tap: (Tool, Tap)? = none,  // With the tool that it used, until the viewer moves the view.
}

pub fn Session.new(window: Vec2) -> Session {
  var world = World.opening()
  watched = best_troop(world, troop => {
    (troop.home - savanna.size / 2).length()
      + (if is_setting_out(troop) { 0 } else { savanna.size.x })
  })

  world.watch(watched)
  camera = Camera(middle_of_range(world), window)
  Session { world, camera }
}

// The first troop that the viewer sees should have a whole debate ahead of it.
fn is_setting_out(troop: Troop) -> Bool {
  troop.baboons.any(baboon => baboon.activity == :resting and baboon.shortlist.size >= 3)
}

// The number of the troop with the lowest cost.
fn best_troop(world: World, cost: fn(Troop) -> F32) -> Size {
  var best = 0
  for number, troop in world.troops {
    if cost(troop) < cost(world.troops[best]) { best = number }
  }

  best
}

pub fn Session.grant(edit self, request: Request) {
  // A call goes to the troop that's being watched at that moment, and to no other.
  claim before World.call_home(_, troop) { request is :call_home and troop == old @world.watched }
  claim if request is :call_home { World.call_home called }

  // The rest of a double click changes nothing, and any other tap is used.
  claim if request is :tap(made) {
    if made.echoes(old @tool, old @last_tap) {
      identical(self, Session { ..old self, last_tap: (old @tool, made) })
    } else {
      Session.use_tool called
    }
  }

  // Watch clears a line-up or a record only by a tap on another troop's rock or one of its animals.
  claim if request is :tap(made) and old @tool == :watch and @world.staging != old @world.staging {
    (old @world.staging.line_up.parties.is_empty() and old @world.staging.record.runs == 0)
      or (@world.watched != old @world.watched
        and @world.watched_troop()
          .is_within(max(12, 24 / old @camera.zoom), old @camera.to_world(made.pixel)))
  }

  if request is :move(_) | :zoom_by(_) | :aim_at_next_tree(_) {
    @last_tap = none
    @cue(:moved_by_viewer)
  }

  match request {
    :pick(tool) => {
      @tool = tool
      @status.note(none)
      if tool == :stage { @cue(:stage_picked) }
    }
    :tap(made) => {
      is_echo = made.echoes(@tool, @last_tap)
      @last_tap = (@tool, made)
      if not is_echo { @use_tool(@camera.to_world(made.pixel)) }
    }
    :move(motion) => @camera.follow(motion)
    :zoom_by(factor) => @camera.glide_to(@camera.center, @camera.final_zoom() * factor)
    :set_limit(limit) => @world.set_limit(limit)
    :sweep => @wants_sweeping = true
    :aim_at_next_tree(cross) => @aim_at_next_tree(cross)
    :change(change) => @status.note(outcome_of(@world.change_line_up(change)))
    :go => {
      @status.note(outcome_of(@world.go()))
      @cue(:go_pressed)
    }
    :stop => {
      @world.stop()
      @status.note(none)
    }
    :call_home => @world.call_home(@world.watched)
  }
}

fn Session.use_tool(edit self, at: Vec2) {
  // A finger needs room at any zoom.
  (foot, reach) = (at + orchard.crown_height, max(12, tap.finger_room / @camera.zoom))
  outcome: Outcome? = match @tool {
    :plant => @world.plant(at)
    :fell => @world.fell(foot, reach)
    :stage => match @world.orchard.nearest(foot, reach) {
      some(tree) => outcome_of(@world.change_line_up(:add(tree)))
      none => :nothing_to_stage
    }
    :watch => match @troop_to_watch(at, reach) {
      some(troop) => {
        @world.watch(troop)
        @cue(:troop_watched)
        none
      }
      none => :nobody_to_watch
    }
  }

  @status.note(outcome)
}

fn outcome_of(refusal: Refusal?) -> Outcome? { :refused(try refusal) }

// A rock comes before anyone who's passing it. A line-up is too much to lose by a tap that misses.
fn Session.troop_to_watch(self, at: Vec2, reach: F32) -> Size? {
  claim if result is some(troop) and not @world.staging.line_up.parties.is_empty() {
    @world.troops[troop].is_within(reach, at)
  }

  by_rock = best_troop(@world, troop => (troop.home - at).length())
  if (@world.troops[by_rock].home - at).length() <= reach { return by_rock }

  nearest = best_troop(@world, troop => troop.distance_from(at))
  is_in_reach = @world.troops[nearest].distance_from(at) <= reach
  if is_in_reach or @world.staging.line_up.parties.is_empty() { nearest } else { none }
}

// Notes the window's size, and the room that the panels leave in it.
pub fn Session.lay_out(edit self, window: Vec2, clearing: Area) {
  @cue(:laid_out(window, clearing))
}

fn Session.cue(edit self, cue: Cue) { @framing.heed(cue, edit @camera, @world, @tool) }

// An arrow key can step right over a tree, so this puts them under the cross in turn, going
// clockwise round the rock.
fn Session.aim_at_next_tree(edit self, cross: Vec2) {
  home = @world.watched_troop().home
  spots = @world.ringed_trees()
    .sorted_by(tree => compass.bearing_of(tree.at - home))
    .map(tree => tree.middle())
  if spots.is_empty() { return }

  aimed_at = spots.find_where(spot => (@camera.to_window(spot) - cross).length() < 0.5)
  next = if aimed_at is some(place) { (place + 1) % spots.size } else { 0 }
  (@camera.center, @camera.goal) = (@camera.center + spots[next] - @camera.to_world(cross), none)
}

pub fn Session.report(self) -> Report {
  report_on(@world.watched_troop(), @world.staging, @world.orchard, @world.limit)
}

pub fn Session.staging_report(self) -> StagingReport {
  report_on_staging(@world.watched_troop(), @world.staging, @world.orchard)
}

// A letter from the card, and where in the window the foot of its tree is.
pub data Tag { key tree: Size, species: Species, letter: Size, pixel: Vec2 }

pub fn Session.tags(self) -> List<Tag> {
  troop = @world.watched_troop()
  listed = listed_trees(troop, @world.staging)
  listed.filter_map(tree => {
    Tree { at, species, is_standing, .. } = @world.orchard.trees[tree]
    letter = try name_of(tree, listed, troop, @world.orchard).letter
    if is_standing { Tag { tree, species, letter, pixel: @camera.to_window(at) } } else { none }
  })
}

pub fn Session.advance(edit self, seconds: F32, pace: Pace) {
  @cue(:new_frame)
  @camera.step(seconds)
  @world.animate(seconds)
  @world.advance(seconds * pace.speed)
}
