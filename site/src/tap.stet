// A tap on the savanna, by a finger, a mouse or a key.
import shading { Vec2 }

// What a tap does.
pub type Tool = plant | fell | watch | stage

// `time` is in real milliseconds, whatever the world's pace.
pub data Tap { tool: Tool, pixel: Vec2, time: F64 }
