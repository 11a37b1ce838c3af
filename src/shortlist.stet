// The leads with the highest ceilings. A thorough search finds millions, and few of them matter.
import ./fit { Shape }
import ./geometry { Circle }
import ./leads { Lead }

pub type Shortlist {
  pub readonly shape: Shape,
  room: Int,
  by_circle: Map<Circle, Lead> = Map(),
  pub readonly floor: F32 = -1.0,  // No lead that was left out has a higher ceiling.
}
  claim every _, lead in @by_circle { @shape.allows(lead.circle) }

pub fn Shortlist.new(shape: Shape, room: Int) -> Shortlist { Shortlist { shape, room } }

// Of two leads with one circle, the earlier is kept.
pub fn Shortlist.add(edit self, lead: Lead) {
  proved require @shape.allows(lead.circle)

  if lead.ceiling <= @floor { return }

  edit listed = @by_circle.get_or_insert(lead.circle, lead)
  if lead.turn < listed.turn { listed = lead }
  if @by_circle.size / 3 * 2 > @room { @trim() }
}

fn Shortlist.trim(edit self) {
  if @by_circle.size <= @room { return }

  // The bits of floats that aren't negative are in the same order as the floats.
  var ceilings = @by_circle.map((_, lead) => lead.ceiling.bits())
  ceilings.sort_by_int(bits => -Int(bits))
  floor = F32.from_bits(ceilings[@room])
  @by_circle.retain((_, lead) => lead.ceiling > floor)
  @floor = floor
}

// Returns the leads and the floor.
pub fn Shortlist.finish(take self) -> (List<Lead>, F32) {
  claim every lead in result.0 { @shape.allows(lead.circle) }

  @trim()
  (@by_circle.values(), @floor)
}
