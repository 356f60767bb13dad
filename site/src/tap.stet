// A tap on the savanna, by a finger, a mouse or a key.
import shading { Vec2 }

// What a tap does.
pub type Tool = plant | fell | watch | stage

// `time` is in real milliseconds, whatever the world's pace.
pub data Tap { pixel: Vec2, time: F64 }

// How far a finger may miss what it's aimed at, in CSS pixels.
pub const finger_room: F32 = 24

const double_tap_time = 500.0

// Whether this is just the rest of a double click. After the first half the view may be gliding, or
// the nearest tree gone, so the second would hit something that the viewer never aimed at.
pub fn Tap.echoes(self, tool: Tool, last_tap: (Tool, Tap)?) -> Bool {
  (earlier_tool, earlier) = last_tap else return false
  tool is :watch | :fell
    and tool == earlier_tool
    and @time - earlier.time <= double_tap_time
    and (@pixel - earlier.pixel).length() <= finger_room
}
