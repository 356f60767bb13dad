// The world together with the viewer's place in it. The page sends requests here, so all that a
// viewer can do is plain code that a test can call.
import shading { Vec2 }
import extra/gestures { Motion }
import ./camera { Area, Camera, zoom_for_a_troop }
import ./choice { Limit }
import ./compass
import ./lineup { Change, Refusal }
import ./naming { name_of }
import ./orchard { Species, Tree }
import ./outcome { Outcome, Status }
import ./report { Report, StagingReport, listed_trees, report_on, report_on_staging }
import ./savanna
import ./tap { Tap, Tool }
import ./troop { Troop }
import ./world { World }

// The CSS pixels that it takes to make out a rock and its trees.
const least_room: F32 = 48

pub table Pace | speed: F32 {
  paused       | 0
  normal       | 1
  fast         | 8
}

pub type Request =
  | pick(Tool)
  | tap(Tap)
  | move(Motion)
  | zoom_by(F32)
  | set_limit(Limit)
  | sweep
  | aim_at_next_tree(cross: Vec2)
  | change(Change)
  | go
  | stop
  | call_home

pub data Session {
  world: World,
  camera: Camera,
  tool: Tool = :plant,
  status: Status = Status(),
  wants_sweeping: Bool = false,
  last_tap: (Tool, Tap)? = none,  // With the tool that it used, until the viewer moves the view.
  clearing: Area? = none,  // The part of the window that no panel covers.
  keeps_debate_in_view: Bool = false,  // From Go, until the viewer moves the view.
  keeps_troop_in_view: Bool = true,  // From the opening or Watch, until then too.
}

pub fn Session.new(window: Vec2) -> Session {
  var world = World.opening()
  watched = best_troop(world, troop => {
    (troop.home - savanna.size / 2).length()
      + (if is_setting_out(troop) { 0 } else { savanna.size.x })
  })

  world.watch(watched)
  camera = Camera(middle_of_range(world), window)
  Session { world, camera }
}

// The first troop that the viewer sees should have a whole debate ahead of it.
fn is_setting_out(troop: Troop) -> Bool {
  troop.baboons.any(baboon => baboon.activity == :resting and baboon.shortlist.size >= 3)
}

// The number of the troop with the lowest cost.
fn best_troop(world: World, cost: fn(Troop) -> F32) -> Size {
  var best = 0
  for number, troop in world.troops {
    if cost(troop) < cost(world.troops[best]) { best = number }
  }

  best
}

// A little more than halfway from a troop's rock to the trees that its members have in mind.
fn middle_of_range(world: World) -> Vec2 {
  troop = world.watched_troop()
  in_mind = troop.trees_in_mind()
  var middle = troop.home
  for tree in in_mind {
    middle += (world.orchard.trees[tree].at - troop.home) * (0.6 / F32(in_mind.size))
  }

  middle
}

pub fn Session.grant(edit self, request: Request) {
  // A call goes to the troop that's being watched at that moment, and to no other.
  claim before World.call_home(_, troop) { request is :call_home and troop == old @world.watched }
  claim if request is :call_home { World.call_home called }

  // The rest of a double click changes nothing, and any other tap is used.
  claim if request is :tap(made) {
    if made.echoes(old @tool, old @last_tap) {
      identical(self, Session { ..old self, last_tap: (old @tool, made) })
    } else {
      Session.use_tool called
    }
  }

  // Watch clears a line-up or a record only by a tap on another troop's rock or one of its animals.
  claim if request is :tap(made) and old @tool == :watch and @world.staging != old @world.staging {
    (old @world.staging.line_up.parties.is_empty() and old @world.staging.record.runs == 0)
      or (@world.watched != old @world.watched
        and @world.watched_troop()
          .is_within(max(12, 24 / old @camera.zoom), old @camera.to_world(made.pixel)))
  }

  if request is :move(_) | :zoom_by(_) | :aim_at_next_tree(_) {
    (@last_tap, @keeps_debate_in_view, @keeps_troop_in_view) = (none, false, false)
  }

  match request {
    :pick(tool) => {
      @tool = tool
      @status.note(none)
      if tool == :stage { @show_staging() }
    }
    :tap(made) => {
      is_echo = made.echoes(@tool, @last_tap)
      @last_tap = (@tool, made)
      if not is_echo { @use_tool(@camera.to_world(made.pixel)) }
    }
    :move(motion) => @camera.follow(motion)
    :zoom_by(factor) => @camera.glide_to(@camera.center, @camera.final_zoom() * factor)
    :set_limit(limit) => @world.set_limit(limit)
    :sweep => @wants_sweeping = true
    :aim_at_next_tree(cross) => @aim_at_next_tree(cross)
    :change(change) => @status.note(outcome_of(@world.change_line_up(change)))
    :go => {
      @status.note(outcome_of(@world.go()))
      @keeps_debate_in_view = true
    }
    :stop => {
      @world.stop()
      @status.note(none)
    }
    :call_home => @world.call_home(@world.watched)
  }
}

fn Session.use_tool(edit self, at: Vec2) {
  // A finger needs room at any zoom.
  (foot, reach) = (at + orchard.crown_height, max(12, tap.finger_room / @camera.zoom))
  outcome: Outcome? = match @tool {
    :plant => @world.plant(at)
    :fell => @world.fell(foot, reach)
    :stage => match @world.orchard.nearest(foot, reach) {
      some(tree) => outcome_of(@world.change_line_up(:add(tree)))
      none => :nothing_to_stage
    }
    :watch => match @troop_to_watch(at, reach) {
      some(troop) => {
        @watch(troop)
        none
      }
      none => :nobody_to_watch
    }
  }

  @status.note(outcome)
}

fn outcome_of(refusal: Refusal?) -> Outcome? { :refused(try refusal) }

// A rock comes before anyone who's passing it. A line-up is too much to lose by a tap that misses.
fn Session.troop_to_watch(self, at: Vec2, reach: F32) -> Size? {
  claim if result is some(troop) and not @world.staging.line_up.parties.is_empty() {
    @world.troops[troop].is_within(reach, at)
  }

  by_rock = best_troop(@world, troop => (troop.home - at).length())
  if (@world.troops[by_rock].home - at).length() <= reach { return by_rock }

  nearest = best_troop(@world, troop => troop.distance_from(at))
  is_in_reach = @world.troops[nearest].distance_from(at) <= reach
  if is_in_reach or @world.staging.line_up.parties.is_empty() { nearest } else { none }
}

fn Session.watch(edit self, troop: Size) {
  @world.watch(troop)
  @look_at_troop()
  (@keeps_debate_in_view, @keeps_troop_in_view) = (true, true)
}

fn Session.look_at_troop(edit self) {
  @camera.glide_to(middle_of_range(@world), zoom_for_a_troop(@camera.window))
}

// The card grows when Stage is picked, and might hide the trees that are to be tapped.
fn Session.show_staging(edit self) {
  @keeps_debate_in_view = @world.staging.is_on
  if not @world.staging.is_on { @frame(@usable_trees()) }
}

// Notes the window's size, and the room that the panels leave in it.
pub fn Session.lay_out(edit self, window: Vec2, clearing: Area) {
  is_new = @clearing is none or window != @camera.window
  @camera.resize(window)
  @clearing = clearing

  // The page has just opened, or the phone has been turned, so there's no view to glide from.
  if is_new and @follows_troop() {
    @look_at_troop()
    if @tool == :stage and not @follows_debate() { @frame(@usable_trees()) }
    @keep_in_view()
    @camera.end_glide()
  }
}

// A window that's nearly all panels has nowhere to put the troop.
fn Session.follows_troop(self) -> Bool {
  room = @clearing?.size else return false
  @keeps_troop_in_view and @camera.is_small() and min(room.x, room.y) >= least_room
}

fn Session.follows_debate(self) -> Bool { @keeps_debate_in_view and @world.staging.has_begun() }

// The view holds still while a line-up is drawn up, so that no tree moves between two taps.
fn Session.keep_in_view(edit self) {
  in_mind = if @follows_troop() { @trees(@world.watched_troop().trees_in_mind()) } else { [] }
  if @follows_debate() {
    @frame(@trees(@world.staging.line_up.trees()) + in_mind)
  } else if @follows_troop() and @tool != :stage {
    // Once it's at rest, it moves only for something that's hidden.
    @frame(in_mind, closes_in: @camera.goal is not none)
  }
}

// Brings these trees and the watched rock out from under the panels.
fn Session.frame(edit self, trees: [Tree], closes_in: Bool = true) {
  clearing = @clearing else return
  spots = trees.map(tree => tree.middle()) + [@world.watched_troop().home]
  @camera.frame(spots, clearing, closes_in: closes_in)
}

fn Session.trees(self, numbers: [Size]) -> List<Tree> {
  numbers.map(tree => @world.orchard.trees[tree])
}

// The trees that a line-up may use.
pub fn Session.usable_trees(self) -> List<Tree> {
  @world.orchard.trees.filter(tree => tree.is_standing and @world.watched_troop().can_see(tree.at))
}

// An arrow key can step right over a tree, so this puts them under the cross in turn, going
// clockwise round the rock.
fn Session.aim_at_next_tree(edit self, cross: Vec2) {
  home = @world.watched_troop().home
  spots =
    @usable_trees().sorted_by(tree => compass.bearing_of(tree.at - home)).map(tree => tree.middle())
  if spots.is_empty() { return }

  aimed_at = spots.find_where(spot => (@camera.to_window(spot) - cross).length() < 0.5)
  next = if aimed_at is some(place) { (place + 1) % spots.size } else { 0 }
  (@camera.center, @camera.goal) = (@camera.center + spots[next] - @camera.to_world(cross), none)
}

pub fn Session.report(self) -> Report {
  report_on(@world.watched_troop(), @world.staging, @world.orchard, @world.limit)
}

pub fn Session.staging_report(self) -> StagingReport {
  report_on_staging(@world.watched_troop(), @world.staging, @world.orchard)
}

// A letter from the card, and where in the window the foot of its tree is.
pub data Tag { key tree: Size, species: Species, letter: Size, pixel: Vec2 }

pub fn Session.tags(self) -> List<Tag> {
  troop = @world.watched_troop()
  listed = listed_trees(troop, @world.staging)
  listed.filter_map(tree => {
    Tree { at, species, is_standing, .. } = @world.orchard.trees[tree]
    letter = try name_of(tree, listed, troop, @world.orchard).letter
    if is_standing { Tag { tree, species, letter, pixel: @camera.to_window(at) } } else { none }
  })
}

pub fn Session.advance(edit self, seconds: F32, pace: Pace) {
  @keep_in_view()
  @camera.step(seconds)
  @world.animate(seconds)
  @world.advance(seconds * pace.speed)
}
