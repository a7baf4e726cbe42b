// Puts together what the calls of one picture returned, and compares it with the picture as the
// camera sent it. None of this exists when the program runs.

part proofs/report

import ./growth { is_reported }
import ./limits { max_side }
import ./picture { Picture, Place, fitted }
import ./region { Region }
import ./shapes { Finding, outlines, tell_all, tells_of }

// All the findings in order, and the pixels of each.
pub spec data Report { findings: List<Finding> = [], pixels: List<Region> = [] }
  where findings.size == pixels.size

// Each shape is one that a flood fill finds, has a bright pixel, and has the right counts, peak and
// bounds.
pub spec fn Report.invents_nothing(self, sent: Picture) -> Bool {
  every i, pixels in @pixels {
    if @findings[i] is :shape(shape) {
      pixels.is_shape_of(sent) and pixels.has_bright(sent) and outlines(shape, pixels, sent)
    }
  }
}

pub spec fn Report.repeats_nothing(self) -> Bool { region.are_apart(@pixels) }

pub spec fn Report.misses_nothing(self, sent: Picture) -> Bool {
  every shape: Region {
    if shape.is_shape_of(sent) and shape.has_bright(sent) { @gives(shape) or @warns_of(shape) }
  }
}

pub spec fn Report.gives(self, shape: Region) -> Bool {
  any i, pixels in @pixels {
    @findings[i] is :shape(_) and pixels.has_all(shape) and shape.has_all(pixels)
  }
}

// Whether one incomplete range has all of the shape's rows.
pub spec fn Report.warns_of(self, shape: Region) -> Bool {
  any finding in @findings {
    finding is :incomplete(rows) and shape.is_in_rows(rows.first, rows.last)
  }
}

pub spec fn Report.warns_only_when_full(self, sent: Picture, max_runs: Int) -> Bool {
  every finding in @findings {
    if finding is :incomplete(rows) {
      any y in rows.first..rows.last + 1 { sent.run_count(y) > max_runs }
    }
  }
}
