// All of the tracks that haven't yet faded. There may be half a million strokes, so they're kept on
// the GPU in batches, and their picture is redrawn only when a batch is added or the camera moves.
import gpu
import graphics { Extent, Frame, RenderPass, Sampler, Texture }
import shading { Rgb, Vec2, smoothstep, transparent }
import ../camera { Camera }
import ../tracks { Mark }
import ./strokes { Stroke }

const seconds_per_batch = 3.0
const seconds_to_fade = 420.0

type Batch { strokes: gpu.Buffer<Stroke>, made_at: F64 }

// `camera` is what the picture was drawn for, or none if it's out of date.
type Picture { texture: Texture, camera: Camera? }

pub type Trails {
  batches: List<Batch> = [],
  recent: List<Stroke> = [],
  last_batch_at: F64 = 0,
  picture: Picture? = none,
}

pub fn Trails.new() -> Trails { Trails {} }

pub fn Trails.add(edit self, marks: [Mark], now: F64) {
  for mark in marks { @recent.push(Stroke(mark)) }
  if now - @last_batch_at < seconds_per_batch { return }

  @batches.retain(batch => now - batch.made_at < seconds_to_fade)
  @batches.push(Batch { strokes: gpu.Buffer.of(@recent), made_at: now })
  @recent.clear()
  @last_batch_at = now
  if edit @picture is some(picture) { picture.camera = none }
}

// How much of a track's light is left after this many seconds.
fn strength_after(seconds: F64) -> F32 { smoothstep(1, 0, F32(seconds / seconds_to_fade)) }

// The light of all the batches. Its mipmaps serve as a blur, for the glow.
pub fn Trails.older_light(edit self, frame: Frame, camera: Camera) -> Texture {
  if @picture?.texture.width != frame.width or @picture?.texture.height != frame.height {
    @picture = Picture { texture: blank_texture(frame.width, frame.height), camera: none }
  }

  edit picture = @picture else panic("the picture was just made")
  if picture.camera != camera {
    picture.camera = camera
    picture.texture.redraw(transparent, (edit pass) => {
      for batch in @batches {
        strength = strength_after(@last_batch_at - batch.made_at)
        draw_strokes(edit pass, batch.strokes, strength, camera, frame.height)
      }
    })
  }

  picture.texture
}

// The light of the strokes that aren't in a batch yet, and of those that are still being made.
pub fn Trails.newer_light(self, edit frame: Frame, camera: Camera, unfinished: [Mark]) -> Texture {
  var in_view = @recent.filter(stroke => camera.sees(stroke.to, 15))
  for mark in unfinished {
    if camera.sees(mark.to, 15) { in_view.push(Stroke(mark)) }
  }

  height = frame.height
  frame.render_to_texture(frame.width, height, transparent, (edit pass) => {
    draw_strokes(edit pass, gpu.Buffer.of(in_view), 1, camera, height)
  })
}

// Adds the two pictures and a glow. A well-worn path brightens ever more slowly, and keeps its hue.
pub fn track_light(older: Texture, newer: Texture, uv: Vec2) -> Rgb {
  glow = older.sample(uv, mip_level: 2.5) * 0.1 + older.sample(uv, mip_level: 4.5) * 0.1
  light = (older.sample(uv) + newer.sample(uv) + glow).rgb()
  brightest = max(light.r, max(light.g, light.b))
  (light + brightest * brightest * 0.03) / (0.7 + brightest)
}

fn blank_texture(width: Extent, height: Extent) -> Texture {
  sampler = Sampler { repeats: false, most_mipmaps: 5 }
  graphics.create_writable_texture(width, height, sampler: sampler)
}

fn draw_strokes(
  edit pass: RenderPass,
  batch: gpu.Buffer<Stroke>,
  strength: F32,
  camera: Camera,
  height: Extent,
) {
  pass.camera = camera.view()
  pixel = camera.pixel_size(height)
  pass.draw_quads(
    batch,
    :add,
    stroke => stroke.quad(pixel),
    (fragment, stroke) => stroke.light_at(fragment.uv, pixel).with_alpha(strength),
  )
}
