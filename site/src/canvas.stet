// The canvas, and the loop that runs the session and draws it on each frame.
import browser
import gpu
import graphics
import shading { Vec2, vec2 }
import extra/gestures { Motion }
import ./camera { Area }
import ./controls
import ./draw/scene
import ./draw/trails { Trails }
import ./naming
import ./outcome { Status }
import ./report { Report, StagingReport }
import ./session { Request, Session }
import ./tags { Tag, tags_in }
import ./tap { Tap, Tool }
import ./world { Totals }

var screen: HTMLCanvasElement? = none
var clearing: HTMLElement? = none
var aim: HTMLElement? = none
var pointers = gestures.Pointers()
var requests: List<Request> = []
var tags: List<Tag> = []

pub var has_gpu: Bool? = none

// The session changes at every frame, so views are given only these few things from it.
pub var report: Report? = none
pub var staging_report: StagingReport? = none
pub var totals: Totals? = none
pub var status = Status()
pub var can_zoom_in = true
pub var can_zoom_out = true
var granted_tool = Tool.plant

// A pick shows before it's granted, so that the card has its new size when the next frame measures
// the room that it leaves.
pub live tool = match @requests.last_where(request => request is :pick(_)) {
  some(:pick(picked)) => picked
  else => @granted_tool
}

// How many times the browser has taken its GPU away, as it may after a long sleep.
var gpus_lost = 0

// The request is granted at the next frame.
pub fn ask(request: Request) { @requests.push(request) }

task find_gpu {
  loop {
    @has_gpu = await gpu.start()
    if @has_gpu == true {
      await gpu.lost()
      @has_gpu = none
      @gpus_lost += 1
    }

    await sleep(2s)
  }
}

task play {
  run while @screen is some(canvas)

  var session = Session(size_of(canvas)), trails = Trails(), losses_seen = 0

  // The card has to be there before the room that it leaves is first measured.
  publish(session)
  var last_frame = await Window.next_frame()
  loop {
    now = await Window.next_frame()

    // A hidden tab gets no frames, so the gap is limited.
    seconds = F32(min(now - last_frame, 250.0) / 1000.0)
    last_frame = now
    if @clearing is some(element) { session.lay_out(size_of(canvas), area_of(element)) }
    for request in replace(edit @requests, []) { session.grant(request) }
    publish(session)
    if @has_gpu != true { continue }

    // The tracks go with a lost GPU, but the world itself carries on.
    if replace(edit losses_seen, @gpus_lost) != @gpus_lost { trails = Trails() }
    if replace(edit session.wants_sweeping, false) { trails = Trails() }
    session.advance(seconds, controls.pace)
    trails.add(session.world.take_marks(), session.world.time)
    graphics.resize_to_display(canvas)
    scene.draw(canvas, session, edit trails)
    @tags = tags_in(session.world, session.camera)
  }
}

fn publish(session: Session) {
  @report = session.report()
  @staging_report = session.staging_report()
  @totals = session.world.totals
  @status = session.status
  @granted_tool = session.tool
  @can_zoom_in = session.camera.can_zoom_in()
  @can_zoom_out = session.camera.can_zoom_out()
}

fn size_of(canvas: HTMLCanvasElement) -> Vec2 {
  vec2(F32(max(canvas.client_width, 1)), F32(max(canvas.client_height, 1)))
}

fn area_of(element: HTMLElement) -> Area {
  box = element.get_bounding_client_rect()
  size = vec2(F32(box.width), F32(box.height))
  Area { middle: vec2(F32(box.x), F32(box.y)) + size / 2, size }
}

// An empty box, which the style sheet fits into the room that the panels leave.
pub view Clearing() {
  <div class="clearing" on.mount={@clearing = element}></div>
}

pub view Canvas() {
  <canvas
    id="savanna"
    role="img"
    aria-label="A savanna at dusk, where troops of baboons leave forking tracks between their rocks and the fruit trees."
    tabindex="0"
    on.mount={@screen = element}
    on.pointerdown={if event.button == 0 { @pointers.press(event) }}
    on.pointermove={if @pointers.move(event) is some(motion) { ask(:move(motion)) }}
    on.pointerup={
      if @pointers.lift(event) { tap_at(vec2(F32(event.x), F32(event.y)), event.time_stamp) }
    }
    on.pointercancel={@pointers.cancel(event)}
    on.wheel.prevent={ask(:move(gestures.wheel(event, always_zooms: true)))}
    on.keydown={obey_key(event)}
  ></canvas>
  <i class="aim" on.mount={@aim = element}></i>
  for tag in @tags {
    <b
      class="tag for-{tag.species.name}"
      aria-hidden="true"
      style.left="{tag.pixel.x}px"
      style.top="{tag.pixel.y}px"
    >
      {naming.letter_text(tag.letter)}
    </b>
  }
}

// Where the style sheet has put the keyboard's cross.
pub fn cross() -> Vec2? { @aim.map(element => area_of(element).middle) }

// Keys move the savanna under the cross, zoom about it, and tap there.
fn obey_key(event: KeyEvent) {
  (size, pixel) = (size_of(@screen else return), cross() else return)
  if gestures.key(event, size.x, size.y) is some(motion) {
    ask(:move(Motion { ..motion, x: F64(pixel.x), y: F64(pixel.y) }))
  }

  if event.key is "Enter" | " " and not event.repeat { tap_at(pixel, event.time_stamp) }
}

fn tap_at(pixel: Vec2, time: F64) { ask(:tap(Tap { pixel, time })) }
