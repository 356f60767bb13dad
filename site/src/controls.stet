// The viewer's settings, and the bar and the keys that change them.
import icons { Icon }
import extra/zoomable/buttons { Buttons }
import widgets/shortcuts { Command }
import ./canvas
import ./choice { Limit, narrowest_limit, widest_limit }
import ./session { Pace }
import ./tap { Tool }
import ./words
import ./world

pub var pace = Pace.normal
pub var limit: Limit = world.usual_limit
pub var shows_help = false

pub live is_staging = canvas.tool == :stage or canvas.staging_report?.entries.is_empty() == false
live is_locked = canvas.staging_report?.is_locked == true

pub type Order =
  | pick(Tool)
  | toggle(Pace)
  | widen(degrees: Int)
  | sweep
  | next_tree
  | go_or_stop
  | call_home
  | show_help(Bool)

pub const commands = [
  Command { id: Order.pick(:plant), label: "Plant trees", keys: "p" },
  Command { id: Order.pick(:fell), label: "Fell trees", keys: "f" },
  Command { id: Order.pick(:watch), label: "Watch a troop", keys: "w" },
  Command { id: Order.pick(:stage), label: "Stage a debate", keys: "d" },
  Command { id: Order.next_tree, label: "Put the cross on the next tree to stage", keys: "n" },
  Command { id: Order.go_or_stop, label: "Go, or stop", keys: "g" },
  Command { id: Order.call_home, label: "Call the watched troop home", keys: "c" },
  Command { id: Order.widen(-5), label: "Narrow the angle", keys: "[" },
  Command { id: Order.widen(5), label: "Widen the angle", keys: "]" },
  Command { id: Order.toggle(:paused), label: "Pause", keys: "k" },
  Command { id: Order.toggle(:fast), label: "Fast forward", keys: "l" },
  Command { id: Order.sweep, label: "Sweep the tracks away", keys: "s" },
  Command { id: Order.show_help(true), label: "Help", keys: "?" },
]

pub fn obey(order: Order) {
  match order {
    :pick(tool) => canvas.ask(:pick(tool))
    :toggle(toggled) => @pace = if @pace == toggled { :normal } else { toggled }
    :widen(degrees) => set_limit((@limit + degrees).clamp(narrowest_limit, widest_limit))
    :sweep => canvas.ask(:sweep)
    :next_tree => {
      obey(:pick(:stage))
      if canvas.cross() is some(pixel) { canvas.ask(:aim_at_next_tree(pixel)) }
      Window.focus("savanna")
    }
    :go_or_stop => canvas.ask(if @is_locked { :stop } else { :go })
    :call_home => canvas.ask(:call_home)
    :show_help(is_shown) => @shows_help = is_shown
  }
}

// The world hears of every change, since even one that's undone at once counts against a run.
fn set_limit(degrees: Limit) {
  @limit = degrees
  canvas.ask(:set_limit(degrees))
}

pub view Controls() {
  <div class="controls">
    <p role="status">
      match canvas.status.told_with(canvas.tool) {
        some(outcome) => "{words.outcome(outcome)}"
        none => "{words.hint(canvas.tool, is_locked: @is_locked)}"
      }
    </p>
    <div class="bar glass">
      <div class="segmented" role="group" aria-label="What a tap does">
        <ToolButton choice={:plant}><Icon name={icons.sprout}/>"Plant"</ToolButton>
        <ToolButton choice={:fell}><Icon name={icons.axe}/>"Fell"</ToolButton>
        <ToolButton choice={:watch}><Icon name={icons.binoculars}/>"Watch"</ToolButton>
        <ToolButton choice={:stage}><Icon name={icons.drama}/>"Stage"</ToolButton>
      </div>
      <label class="angle">
        <span>"Compromise up to " <b>"{@limit}°"</b></span>
        <input
          type="range"
          aria-label="Angle"
          min={narrowest_limit}
          max={widest_limit}
          value={@limit}
          on.input={set_limit(value)}
        />
      </label>
      <div>
        <IconButton label="Pause" aria-pressed={@pace == :paused} order={:toggle(:paused)}>
          <Icon name={icons.pause}/>
        </IconButton>
        <IconButton label="Fast forward" aria-pressed={@pace == :fast} order={:toggle(:fast)}>
          <Icon name={icons.fast_forward}/>
        </IconButton>
        <IconButton label="Sweep the tracks away" order={:sweep}>
          <Icon name={icons.wind}/>
        </IconButton>
        <IconButton label="Help" order={:show_help(true)}><Icon name={icons.info}/></IconButton>
      </div>
    </div>
    <div class="zoom">
      <Buttons
        can_zoom_in={canvas.can_zoom_in}
        can_zoom_out={canvas.can_zoom_out}
        on.zoom={canvas.ask(:zoom_by(F32(value)))}
      />
    </div>
  </div>
}

view ToolButton(choice: Tool, children: view()) {
  <button aria-pressed={canvas.tool == choice} on.click={obey(:pick(choice))}>children()</button>
}

view IconButton(label: Str, order: Order, children: view(), ...button) {
  <button class="ghost icon" aria-label={label} data-tip={label} on.click={obey(order)} ...>
    children()
  </button>
}
