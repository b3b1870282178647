// The map's tools, and which of them is in hand.

pub table Tool | label: Str | hint: Str {
  adjust       | "Adjust"   | "Drag a corner, a waypoint or a buffer. Scroll to zoom."
  field        | "Field"    | "Click each corner of the new field."
  path         | "Path"     | "Click each waypoint of the new path."
  buffer       | "Buffer"   | "Drag along a strip that must stay dry."
}

pub var current = Tool.adjust

// A button or a key calls `sketch.choose`, which also clears away what the last tool left.
pub fn take_up(tool: Tool) { @current = tool }
