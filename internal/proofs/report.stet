// Lemmas that add one call's findings to a report, and then undo the giving up.

part of report

// Whether it tells of just the shapes that end in row y or above.
pub spec fn Report.is_whole_to(self, seen: Picture, y: Int) -> Bool {
  opaque

  @repeats_nothing()
    and (every i, pixels in @pixels {
      has_ended(pixels, seen, y) and tells_of(@findings[i], pixels, seen)
    })
    and every shape: Region {
      if has_ended(shape, seen, y) { shape.is_among(@pixels) }
    }
}

spec fn has_ended(shape: Region, seen: Picture, y: Int) -> Bool {
  opaque

  shape.is_shape_of(seen) and shape.is_in_rows(0, y) and is_reported(shape, seen)
}

pub spec fn Report.then(self, findings: [Finding], pixels: [Region]) -> Report {
  require findings.size == pixels.size

  Report { findings: @findings + findings, pixels: @pixels + pixels }
}

pub proof fn one_more_call(
  so_far: Report,
  earlier: Picture,
  later: Picture,
  findings: [Finding],
  pixels: [Region],
) {
  spec y = earlier.height() - 1

  require so_far.is_whole_to(earlier, y - 1),
    later.extends(earlier),
    tell_all(findings, pixels, later, y)

  claim so_far.then(findings, pixels).is_whole_to(later, y)

  prove every i, shape in so_far.pixels { tells_of(so_far.findings[i], shape, later) } by {
    finding_stays(so_far.findings[i], shape, earlier, later)
  }

  prove every a in so_far.pixels {
    every b in pixels { a.is_apart(b) }
  } by {
    lower_shape_is_apart(a, b, later, y)
  }
}

proof fn finding_stays(finding: Finding, pixels: Region, earlier: Picture, later: Picture) {
  require tells_of(finding, pixels, earlier), pixels.is_flooded_in(earlier), later.extends(earlier)
  claim tells_of(finding, pixels, later)

  region.same_bridges_same_count(pixels, earlier, later)
}

proof fn lower_shape_is_apart(upper: Region, lower: Region, seen: Picture, y: Int) {
  require upper.is_flooded_in(seen), upper.is_in_rows(0, y - 1), growth.ends_in(lower, seen, y)
  claim upper.is_apart(lower)
}

// Whether `seen` is `sent` with its full rows given up, and a dark row at the end.
pub spec fn is_fitted(seen: Picture, sent: Picture, max_runs: Int) -> Bool {
  sent.height() <= max_side
    and seen.height() == sent.height() + 1
    and seen.rows[sent.height()].size == 0
    and every y, row in sent.rows {
      row.size <= max_side and seen.rows[y] == fitted(row, max_runs)
    }
}

spec fn is_cut_from(seen: Picture, sent: Picture, max_runs: Int) -> Bool {
  every p: Place {
    (if seen.is_given_up(p.x, p.y) {
      sent.run_count(p.y) > max_runs
    } else {
      seen.at(p.x, p.y) == sent.at(p.x, p.y)
    }) and if seen.is_lit(p.x, p.y) { p.x < max_side and p.y < sent.height() }
  }
}

pub proof fn keeps_the_rules(all: Report, seen: Picture, sent: Picture, max_runs: Int) {
  require all.is_whole_to(seen, sent.height() - 1), is_fitted(seen, sent, max_runs)
  require every row in sent.rows {
    every mark in row { mark is not :given_up }
  }

  claim all.invents_nothing(sent) and all.repeats_nothing() and all.misses_nothing(sent)
  claim all.warns_only_when_full(sent, max_runs)

  prove every p: Place {
    (if seen.is_given_up(p.x, p.y) {
      sent.run_count(p.y) > max_runs
    } else {
      seen.at(p.x, p.y) == sent.at(p.x, p.y)
    }) and if seen.is_lit(p.x, p.y) { p.x < max_side and p.y < sent.height() }
  }

  prove every shape: Region {
    if shape.is_shape_of(sent) and shape.has_bright(sent) {
      all.gives(shape) or all.warns_of(shape)
    }
  } by {
    shape_is_told_of(all, shape, seen, sent, max_runs)
  }
}

spec fn is_true(finding: Finding, pixels: Region, sent: Picture, max_runs: Int) -> Bool {
  match finding {
    :shape(shape) =>
      pixels.is_shape_of(sent) and pixels.has_bright(sent) and outlines(shape, pixels, sent)
    :incomplete(rows) => any y in rows.first..rows.last + 1 { sent.run_count(y) > max_runs }
  }
}

proof fn finding_is_true(
  finding: Finding,
  pixels: Region,
  seen: Picture,
  sent: Picture,
  max_runs: Int,
) {
  require is_cut_from(seen, sent, max_runs), tells_of(finding, pixels, seen)
  require has_ended(pixels, seen, sent.height() - 1)
  claim is_true(finding, pixels, sent, max_runs)
  claim if finding is :incomplete(rows) { pixels.is_in_rows(rows.first, rows.last) }

  if finding is :shape(shape) {
    region.same_bridges_same_count(pixels, seen, sent)
    region.same_marks_same_peak(pixels, seen, sent, shape.peak)
  }
}

proof fn shape_is_told_of(all: Report, shape: Region, seen: Picture, sent: Picture, max_runs: Int) {
  spec y = sent.height() - 1

  require all.is_whole_to(seen, y), is_cut_from(seen, sent, max_runs), y < max_side
  require shape.is_shape_of(sent), shape.has_bright(sent)

  claim all.gives(shape) or all.warns_of(shape)

  // Giving up only lights more pixels, so it's inside one of the shapes that were seen.
  unfold all.is_whole_to(seen, y)
  region.flood_ends(seen, shape)

  prove any pixels in all.pixels { pixels.has_all(shape) }
  if all.pixels.find_where(pixels => pixels.has_all(shape)) is some(i) {
    finding_is_true(all.findings[i], all.pixels[i], seen, sent, max_runs)
    if all.findings[i] is :shape(_) {
      region.flood_takes_all(sent, shape, all.pixels[i], shape.places[0])
    }
  }
}
