// A design, with the work on its turning wings that's kept from one edit to the next.
import ./design { Design }
import ./item { Item }
import ./scans { Scan }
import ./sweep { Sweep }

// It only borrows these, so it costs nothing to make. The cached scans just save time: they may be
// from any design, and one is used only if it still holds.
pub type Survey {
  pub readonly design: read Design,
  pub readonly sweep: read Sweep,
  cached_scans: [Scan],
}
  claim @sweep.is_for(@design)

pub fn Survey.new(design: Design, sweep: Sweep, cached_scans: [Scan]) -> Survey {
  require sweep.is_for(design)
  claim identical(result.design, design)

  Survey { design, sweep, cached_scans }
}

pub fn Survey.scan_of(self, source: Item) -> Scan {
  claim result.is_for(@design, source)

  @cached_scans.first_where(scan => scan.is_for(@design, source)) else Scan(@design, @sweep, source)
}

// The scans that finding the design's faults will call for, which are the ones worth caching.
pub fn Survey.scans(self) -> List<Scan> {
  @design.items.filter(it => it.has_turning_cone()).map(it => @scan_of(it))
}
