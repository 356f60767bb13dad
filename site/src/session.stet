// The world together with the viewer's place in it. The page sends requests here, so all that a
// viewer can do is plain code that a test can call.
import shading { Vec2 }
import extra/gestures { Motion }
import ./camera { Area, Camera }
import ./choice { Limit }
import ./compass
import ./framing { Cue, Framing, middle_of_range }
import ./lineup { Change, Refusal }
import ./orchard
import ./outcome { Outcome, Status }
import ./report { Report, StagingReport, report_on, report_on_staging }
import ./tap { Tap, Tool }
import ./world { World }

pub table Pace | speed: F32 {
  paused       | 0
  normal       | 1
  fast         | 8
}

pub type Request =
  | pick(Tool)
  | tap(Tap)
  | move(Motion)
  | zoom_by(F32)
  | set_limit(Limit)
  | sweep
  | aim_at_next_tree(cross: Vec2)
  | change(Change)
  | go
  | stop
  | call_home

pub data Session {
  world: World,
  camera: Camera,
  framing: Framing = Framing(),
  tool: Tool = :plant,
  status: Status = Status(),
  wants_sweeping: Bool = false,
  last_tap: (Tool, Tap)? = none,  // With the tool that it used, until the viewer moves the view.
}

pub fn Session.new(window: Vec2) -> Session {
  world = World.opening()
  camera = Camera(middle_of_range(world), window)
  Session { world, camera }
}

pub fn Session.grant(edit self, request: Request) {
  // A call goes to the troop that's being watched at that moment, and to no other.
  claim before World.call_home(_, troop) { request is :call_home and troop == old @world.watched }
  claim if request is :call_home { World.call_home called }

  // The rest of a double click changes nothing, and any other tap is used.
  claim if request is :tap(made) {
    if made.echoes(old @tool, old @last_tap) {
      identical(self, Session { ..old self, last_tap: (old @tool, made) })
    } else {
      Session.use_tool called
    }
  }

  // Watch clears a line-up or a record only by a tap on another troop's rock or one of its animals.
  claim if request is :tap(made) and old @tool == :watch and @world.staging != old @world.staging {
    (old @world.staging.line_up.parties.is_empty() and old @world.staging.record.runs == 0)
      or (@world.watched != old @world.watched
        and @world.watched_troop()
          .is_within(max(12, 24 / old @camera.zoom), old @camera.to_world(made.pixel)))
  }

  if request is :move(_) | :zoom_by(_) | :aim_at_next_tree(_) {
    @last_tap = none
    @cue(:moved_by_viewer)
  }

  match request {
    :pick(tool) => {
      @tool = tool
      @status.note(none)
      if tool == :stage { @cue(:stage_picked) }
    }
    :tap(made) => {
      is_echo = made.echoes(@tool, @last_tap)
      @last_tap = (@tool, made)
      if not is_echo { @use_tool(@camera.to_world(made.pixel)) }
    }
    :move(motion) => @camera.follow(motion)
    :zoom_by(factor) => @camera.glide_to(@camera.center, @camera.final_zoom() * factor)
    :set_limit(limit) => @world.set_limit(limit)
    :sweep => @wants_sweeping = true
    :aim_at_next_tree(cross) => @aim_at_next_tree(cross)
    :change(change) => @status.note(outcome_of(@world.change_line_up(change)))
    :go => {
      @status.note(outcome_of(@world.go()))
      @cue(:go_pressed)
    }
    :stop => {
      @world.stop()
      @status.note(none)
    }
    :call_home => @world.call_home(@world.watched)
  }
}

fn Session.use_tool(edit self, at: Vec2) {
  // A finger needs room at any zoom.
  (foot, reach) = (at + orchard.crown_height, max(12, tap.finger_room / @camera.zoom))
  outcome: Outcome? = match @tool {
    :plant => @world.plant(at)
    :fell => @world.fell(foot, reach)
    :stage => match @world.orchard.nearest(foot, reach) {
      some(tree) => outcome_of(@world.change_line_up(:add(tree)))
      none => :nothing_to_stage
    }
    :watch => match @world.troop_to_watch(at, reach) {
      some(troop) => {
        @world.watch(troop)
        @cue(:troop_watched)
        none
      }
      none => :nobody_to_watch
    }
  }

  @status.note(outcome)
}

fn outcome_of(refusal: Refusal?) -> Outcome? { :refused(try refusal) }

// Notes the window's size, and the room that the panels leave in it.
pub fn Session.lay_out(edit self, window: Vec2, clearing: Area) {
  @cue(:laid_out(window, clearing))
}

fn Session.cue(edit self, cue: Cue) { @framing.heed(cue, edit @camera, @world, @tool) }

// An arrow key can step right over a tree, so this puts them under the cross in turn, going
// clockwise round the rock.
fn Session.aim_at_next_tree(edit self, cross: Vec2) {
  home = @world.watched_troop().home
  spots = @world.ringed_trees()
    .sorted_by(tree => compass.bearing_of(tree.at - home))
    .map(tree => tree.middle())
  if spots.is_empty() { return }

  aimed_at = spots.find_where(spot => (@camera.to_window(spot) - cross).length() < 0.5)
  next = if aimed_at is some(place) { (place + 1) % spots.size } else { 0 }
  (@camera.center, @camera.goal) = (@camera.center + spots[next] - @camera.to_world(cross), none)
}

pub fn Session.report(self) -> Report {
  report_on(@world.watched_troop(), @world.staging, @world.orchard, @world.limit)
}

pub fn Session.staging_report(self) -> StagingReport {
  report_on_staging(@world.watched_troop(), @world.staging, @world.orchard)
}

pub fn Session.advance(edit self, seconds: F32, pace: Pace) {
  @cue(:new_frame)
  @camera.step(seconds)
  @world.animate(seconds)
  @world.advance(seconds * pace.speed)
}
