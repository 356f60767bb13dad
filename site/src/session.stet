// The world together with the viewer's place in it. The page sends requests here, so all that a
// viewer can do is plain code that a test can call.
import shading { Vec2, vec2 }
import extra/gestures { Motion }
import ./camera { Camera }
import ./savanna
import ./world { Outcome, World }

// What a tap on the savanna does.
pub type Tool = plant | fell

pub table Pace | speed: F32 {
  paused       | 0
  normal       | 1
  fast         | 8
}

pub type Request = tap(tool: Tool, pixel: Vec2) | move(Motion) | zoom_by(F32) | sweep

pub data Session {
  world: World,
  camera: Camera,
  outcome: Outcome? = none,
  wants_sweeping: Bool = false,
}

pub fn Session.new(window: Vec2) -> Session {
  Session { world: World.opening(), camera: Camera(savanna.size / 2, window) }
}

pub fn Session.grant(edit self, request: Request) {
  match request {
    :tap(tool, pixel) => @use_tool(tool, @camera.to_world(pixel))
    :move(motion) => @camera.follow(motion)
    :zoom_by(factor) => @camera.glide_to(@camera.center, @camera.final_zoom() * factor)
    :sweep => @wants_sweeping = true
  }
}

fn Session.use_tool(edit self, tool: Tool, at: Vec2) {
  match tool {
    :plant => @outcome = @world.plant(at)

    // People aim at a tree's crown, which is above its foot, and a finger needs room at any zoom.
    :fell => @outcome = @world.fell(at + vec2(0, 6), max(12, 24 / @camera.zoom))
  }
}

pub fn Session.advance(edit self, seconds: F32, pace: Pace) {
  @camera.step(seconds)
  @world.animate(seconds)
  @world.advance(seconds * pace.speed)
}
