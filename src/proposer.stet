// Makes a plot's proposals in batches. They're the ones that `proposal.try_each` would make.
import ./clearing { Clearing, no_clearing }
import ./fit { Shape }
import ./ground { Ground }
import ./leads { Turn }
import ./picker { Picker, Picks, batch, streams }
import ./proposal { Anchor, Share, max_draws }
import ./rows { Pair, Selection, copy_chosen, dot, lanes, most_rows }
import ./triples { Circles, Sieve, no_circles }

// An anchor's triples are saved up until there are this many.
const enough = 512
const room = enough + batch + lanes

type Positive = Int where it > 0

// An anchor whose proposals are being made.
type Progress {
  anchor: Anchor,
  holes_nearby: Size,
  clearing: Clearing,
  proposals_left: Share,
  turn: Turn,    // that of the first triple that's saved up
  misses: Size,  // the draws that the current proposal has had
  size: Size,    // how many triples are saved up
  seconds: [Pair; room],
  thirds: [Pair; room],
}

// Some of an anchor's proposals, in order.
pub data Batch {
  anchor: Anchor,
  first_turn: Turn,
  holes_nearby: Size,
  clearing: Clearing,
  size: Size,
  circles: [Circles],
}

pub inline fn each_batch(
  ground: Ground,
  anchors: [Anchor],
  shape: Shape,
  seed: u64,
  visit: fn(Batch),
) {
  sieve = Sieve(shape)
  var picker = Picker(ground.size + lanes), waiting = anchors, circles = [no_circles; most_rows]
  var scratch = Selection()
  var active = List.filled(streams, Progress.idle(anchors[0]))
  var unsettled: Share = anchors.sum(anchor => anchor.proposals)
  loop {
    decreases unsettled

    for stream, edit progress in active {
      while progress.proposals_left == 0 and waiting.first() is some(anchor) {
        waiting = waiting[1..]
        (x, y) = ground.local(anchor.position)
        picker.start(stream, anchor.stream(seed), (edit holes) => {
          size = ground.gather(x, y, 0, i32(proposal.reach(shape)), edit holes)
          progress.start(anchor, holes[..size], shape)
          size
        })
      }
    }

    if active.all(progress => progress.proposals_left == 0) { break }
    picker.pick()
    unsettled -= Positive(save_each(edit active, picker.picks, sieve))
    for edit progress in active {
      if progress.size >= enough or (progress.size > 0 and progress.proposals_left == 0) {
        used = progress.size.ceil_div(lanes)
        triples.draw_circles(
          shape,
          ground.corner,
          progress.anchor.position,
          progress.size,
          progress.seconds,
          progress.thirds,
          edit circles[..used],
          edit scratch,
        )
        visit(Batch {
          anchor: progress.anchor,
          first_turn: progress.turn,
          holes_nearby: progress.holes_nearby,
          clearing: progress.clearing,
          size: progress.size,
          circles: circles[..used],
        })

        progress.turn += u64(progress.size)
        progress.size = 0
      }
    }
  }
}

// Returns how many proposals were made or given up.
inline fn save_each(edit active: [Progress], picks: [Picks], sieve: Sieve) -> Int {
  claim if any progress in old active { progress.proposals_left > 0 } { result > 0 }

  var settled = 0
  for stream, edit progress in active {
    invariant settled > 0
      or (settled == 0 and every i in 0..stream { (old active)[i].proposals_left == 0 })

    before = progress.proposals_left
    progress.save(picks[stream], sieve)
    settled += before - progress.proposals_left
  }

  settled
}

fn Progress.idle(anchor: Anchor) -> Progress {
  Progress {
    anchor,
    holes_nearby: 0,
    clearing: no_clearing,
    proposals_left: 0,
    turn: 0,
    misses: 0,
    size: 0,
    seconds: [0; room],
    thirds: [0; room],
  }
}

// `nearby` has the offset of each hole that's within the anchor's reach.
simd fn Progress.start(edit self, anchor: Anchor, nearby: [Pair], shape: Shape) {
  @anchor = anchor
  @holes_nearby = nearby.size
  @clearing = Clearing(shape, squared => nearby.count(hole => dot(hole, hole) <= squared))
  @proposals_left = if nearby.size < 3 { 0 } else { anchor.proposals }
  @turn = anchor.first_turn
  @misses = 0
}

// Saves the triples that have circles, until the anchor runs out of proposals.
simd fn Progress.save(edit self, picks: Picks, sieve: Sieve) {
  // Every batch of picks makes a proposal or gives one up, which is why the search ends.
  claim @proposals_left <= max(old @proposals_left - 1, 0)

  for start in 0..batch by max_draws {
    invariant @proposals_left <= old @proposals_left
    invariant start == 0 or @proposals_left < old @proposals_left

    if @proposals_left == 0 { return }

    seconds = picks.seconds[start..start + max_draws]
    thirds = picks.thirds[start..start + max_draws]
    passed = sieve.sift(@anchor.position, seconds, thirds)
    var end = @size
    for at in 0..max_draws by 8 {
      invariant end >= @size and (end > @size or passed % (u64(1) << at) == 0)

      chosen = u8.wrap(passed >> at)
      copy_chosen(seconds[at..at + 8], chosen, edit @seconds[end..end + 8])
      copy_chosen(thirds[at..at + 8], chosen, edit @thirds[end..end + 8])
      end += chosen.count_ones()
    }

    // The mask is as long as a proposal's draws, so only the one that began before it, or with it,
    // can be given up here.
    if @misses + passed.trailing_zeros() >= max_draws { @proposals_left -= 1 }
    if passed != 0 { @misses = passed.leading_zeros() }
    made = min(end - @size, @proposals_left)
    @proposals_left -= made
    @size += made
  }
}
