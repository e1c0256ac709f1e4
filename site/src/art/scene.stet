// The picture is a stack of sheets that all have the same coordinates.

pub const width = 1000.0
pub const height = 880.0
pub const view_box = "-500 0 1000 880"

pub view Sheet(children: view()) {
  <svg viewBox={view_box} aria-hidden="true">children()</svg>
}
