// The world together with the viewer's place in it. The page sends requests here, so all that a
// viewer can do is plain code that a test can call.
import shading { Vec2 }
import extra/gestures { Motion }
import ./camera { Camera }
import ./savanna
import ./world { World }

pub type Request = move(Motion) | zoom_by(F32)

pub data Session { world: World, camera: Camera }

pub fn Session.new(window: Vec2) -> Session {
  Session { world: World.opening(), camera: Camera(savanna.size / 2, window) }
}

pub fn Session.grant(edit self, request: Request) {
  match request {
    :move(motion) => @camera.follow(motion)
    :zoom_by(factor) => @camera.glide_to(@camera.center, @camera.final_zoom() * factor)
  }
}

pub fn Session.advance(edit self, seconds: F32) {
  @camera.step(seconds)
  @world.advance(seconds)
}
