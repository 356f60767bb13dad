// When the view moves by itself, and what it then brings out from under the panels.
import shading { Vec2 }
import ./camera { Area, Camera, zoom_for_a_troop }
import ./orchard { Tree }
import ./tap { Tool }
import ./world { World }

// The CSS pixels that it takes to make out a rock and its trees.
const least_room: F32 = 48

// All that can set the view moving, or stop it from following. `Framing.heed` says what each does.
pub type Cue =
  | moved_by_viewer
  | troop_watched
  | stage_picked
  | go_pressed
  | laid_out(window: Vec2, clearing: Area)
  | new_frame

// `clearing` is the part of the window that no panel covers, once that has been measured.
pub type Framing {
  clearing: Area? = none,
  may_follow_troop: Bool = true,
  may_follow_debate: Bool = false,
}

pub fn Framing.new() -> Framing { Framing {} }

pub fn Framing.heed(edit self, cue: Cue, edit camera: Camera, world: World, tool: Tool) {
  match cue {
    :moved_by_viewer => (@may_follow_troop, @may_follow_debate) = (false, false)
    :troop_watched => {
      (@may_follow_troop, @may_follow_debate) = (true, true)
      look_at_troop(edit camera, world)
    }
    // The card grows, and might hide the trees that are to be tapped.
    :stage_picked => {
      @may_follow_debate = world.staging.is_on
      if not world.staging.is_on { @show(:ringed_trees, edit camera, world) }
    }
    :go_pressed => @may_follow_debate = true
    :laid_out(window, clearing) => {
      is_new = @clearing is none or window != camera.window
      camera.resize(window)
      @clearing = clearing

      // The page has just opened, or the phone has been turned, so there's no view to glide from.
      subject = @subject(camera, world, tool)
      if is_new and subject is not :nothing | :debate {
        look_at_troop(edit camera, world)
        @show(subject, edit camera, world)
        camera.end_glide()
      }
    }
    // The view holds still while a line-up is drawn up, so that no tree moves between two taps.
    :new_frame => {
      subject = @subject(camera, world, tool)
      if subject != :ringed_trees { @show(subject, edit camera, world) }
    }
  }
}

// Which trees are to be clear of the panels, along with the watched rock. A troop's are those that
// it has in mind, and a debate's are those of its line-up.
type Subject = nothing | troop | ringed_trees | debate | debate_and_troop

table subject_of(follows_debate: Bool, follows_troop: Bool, tool: Tool) -> Subject {
  true  | true  | _      => :debate_and_troop
  true  | false | _      => :debate
  false | true  | :stage => :ringed_trees
  false | true  | _      => :troop
  false | false | _      => :nothing
}

// A debate is followed in any window, once it has begun. A troop is followed only in a small one,
// and not if that's nearly all panels.
fn Framing.subject(self, camera: Camera, world: World, tool: Tool) -> Subject {
  has_room = @clearing is some(room) and min(room.size.x, room.size.y) >= least_room
  subject_of(
    @may_follow_debate and world.staging.has_begun(),
    @may_follow_troop and camera.is_small() and has_room,
    tool,
  )
}

fn Framing.show(self, subject: Subject, edit camera: Camera, world: World) {
  clearing = @clearing else return
  troop = world.watched_troop()
  trees = match subject {
    :nothing => return
    :ringed_trees => world.ringed_trees()
    :troop => numbered(troop.trees_in_mind(), world)
    :debate => numbered(world.staging.line_up.trees(), world)
    :debate_and_troop => numbered(world.staging.line_up.trees() + troop.trees_in_mind(), world)
  }

  // Once the view has come to rest on a troop, it moves only for something that's hidden.
  closes_in = subject != :troop or camera.goal is not none
  spots = trees.map(tree => tree.middle()) + [troop.home]
  camera.frame(spots, clearing, closes_in: closes_in)
}

fn numbered(trees: [Size], world: World) -> List<Tree> {
  trees.map(tree => world.orchard.trees[tree])
}

fn look_at_troop(edit camera: Camera, world: World) {
  camera.glide_to(middle_of_range(world), zoom_for_a_troop(camera.window))
}

// A little more than halfway from the watched rock to the trees that its troop has in mind.
pub fn middle_of_range(world: World) -> Vec2 {
  troop = world.watched_troop()
  in_mind = troop.trees_in_mind()
  var middle = troop.home
  for tree in in_mind {
    middle += (world.orchard.trees[tree].at - troop.home) * (0.6 / F32(in_mind.size))
  }

  middle
}
