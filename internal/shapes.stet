// Describes a finished blob for the caller.

import ./blob { Blob }

// The smallest box that holds a shape. All four sides are included.
pub data Bounds { left: Int, top: Int, right: Int, bottom: Int }

pub data Shape { pixel_count: Int, bounds: Bounds }

pub fn describe(blob: Blob) -> Shape {
  bounds = Bounds {
    left: blob.columns.first,
    top: blob.rows.first,
    right: blob.columns.last,
    bottom: blob.rows.last,
  }

  Shape { pixel_count: blob.pixel_count, bounds }
}
