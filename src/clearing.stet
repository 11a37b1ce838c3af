// How crowded the ground is right beside an anchor, however crowded it is farther off.
//
// The anchor is the center of a series of discs, each with twice the area of the one before. A
// circle through the anchor goes by the largest of them that's no larger than itself. That disc is
// part of the circle's surroundings.
import ./fit { Shape }
import ./geometry { Radius, Tolerance }
import ./rating { free_holes }
import ./rows { Short }

// The square of a disc's radius is 2 to the power of its number.
const discs = 32

// The holes in each disc that count as clutter.
pub type Clearing { clutter: [u32; discs] = [0; discs] }

pub const no_clearing = Clearing {}

// `holes_within` returns how many holes are at most a squared distance from the anchor.
pub inline fn Clearing.new(shape: Shape, holes_within: fn(i32) -> Size) -> Clearing {
  var clearing = Clearing {}
  for disc in disc_for(shape.min_radius)..=disc_for(shape.max_radius) {
    // A small disc is often empty by luck, so it's never taken to have no clutter at all.
    clearing.clutter[disc] = u32(max(holes_within(i32(1 << disc)) - free_holes, 1))
  }

  clearing
}

inline fn disc_for(radius: Radius) -> Int { u32(radius * radius).bit_width() - 1 }

// How many holes chance would put on a rim through the anchor.
pub fn Clearing.clutter_on_rim(self, radius: Radius, tolerance: Tolerance) -> F64 {
  disc = disc_for(radius)
  rim_area = 4.0 * F64(radius) * (F64(tolerance) + 0.5)  // Both areas leave out pi.
  F64(@clutter[disc]) * rim_area / F64(1 << disc)
}

// The same for vector code, to within a few roundings. A float's exponent is the disc's number plus
// 127, since no square is so near a power of two that it's rounded up to one.
pub inline fn Clearing.quick_clutter(self, radius: Short, tolerance: Tolerance) -> F32 {
  exponent = F32(radius * radius).bits() >> 23
  rim_area = 4.0 * (F32(tolerance) + 0.5) * F32(radius)
  per_disc_area = F32.from_bits((2 * 127 -% exponent) <<% 23)
  F32(@clutter[Int((exponent -% 127) % discs)]) * rim_area * per_disc_area
}
