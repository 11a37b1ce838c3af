// Why a count's two passes add up to the hits in each window.
part of atlas

// A count may run past the end of this lane's window.
spec fn can_overrun(holes: [Pair], rims: Rims, lane: Lane16) -> Bool {
  (start, end) = (Int(rims.starts[lane]), Int(rims.ends[lane]))
  start <= end <= holes.size - usual_window
    and every i in end..end + usual_window { not is_hit(holes[i], rims.rim(lane)) }
}

// `count` is that of the usual window.
spec fn is_begun(holes: [Pair], rims: Rims, lane: Lane16, count: Int) -> Bool {
  opaque

  start = Int(rims.starts[lane])
  start + usual_window <= holes.size
    and count == hits(holes[start..start + usual_window], rims.rim(lane))
}

// `count` is that of the rest of a long window.
spec fn is_rest(holes: [Pair], rims: Rims, lane: Lane16, count: Int) -> Bool {
  opaque

  (start, end) = (Int(rims.starts[lane]) + usual_window, Int(rims.ends[lane]))
  if can_overrun(holes, rims, lane) and start < end {
    count == hits(holes[start..end], rims.rim(lane))
  } else {
    true
  }
}

spec fn is_finished(holes: [Pair], rims: Rims, lane: Lane16, begun: Int, count: Int) -> Bool {
  is_rest(holes, rims, lane, count - begun)
}

// `long` has a bit for each window that's left for the second pass.
spec fn are_begun(holes: [Pair], rims: Rims, counts: [u32; lanes], long: u16) -> Bool {
  rims.covered == first_lanes(rims.size) and every k in 0..rims.size {
    is_begun(holes, rims, k, counts[k])
      and has_bit(long, k) == not is_in_span(rims.ends[k], rims.starts[k], usual_window)
  }
}

spec fn are_counted(holes: [Pair], rims: Rims, counts: [u32; lanes]) -> Bool {
  opaque

  rims.covered == first_lanes(rims.size) and every k in 0..rims.size {
    if can_overrun(holes, rims, k) {
      counts[k] == hits(holes[rims.starts[k]..rims.ends[k]], rims.rim(k))
    }
  }
}

proof fn hits_add_up(holes: [Pair], start: Int, middle: Int, end: Int, rim: Rim) {
  require 0 <= start <= middle <= end <= holes.size
  claim hits(holes[start..end], rim)
    == hits(holes[start..middle], rim) + hits(holes[middle..end], rim)
}

proof fn overrun_adds_nothing(holes: [Pair], rims: Rims, lane: Lane16, stop: Int) {
  spec end = Int(rims.ends[lane])
  claim if can_overrun(holes, rims, lane) and end <= stop <= end + usual_window {
    every start in 0..end + 1 {
      hits(holes[start..stop], rims.rim(lane)) == hits(holes[start..end], rims.rim(lane))
    }
  }

  if not (can_overrun(holes, rims, lane) and end <= stop <= end + usual_window) { return }
}

proof fn both_passes_count(
  holes: [Pair],
  rims: Rims,
  begun: [u32; lanes],
  long: u16,
  counts: [u32; lanes],
) {
  require are_begun(holes, rims, begun, long)
  require every k in 0..lanes {
    if has_bit(long, k) {
      is_finished(holes, rims, k, begun[k], counts[k])
    } else {
      counts[k] == begun[k]
    }
  }

  claim are_counted(holes, rims, counts)

  prove every k in 0..rims.size {
    if can_overrun(holes, rims, k) {
      counts[k] == hits(holes[rims.starts[k]..rims.ends[k]], rims.rim(k))
    }
  }
}
