// The leads with the highest ceilings. A thorough search finds millions, and few of them matter.
import ./fit { Shape }
import ./geometry { Circle }
import ./leads { Lead }

pub type Shortlist {
  pub readonly shape: Shape,
  pub readonly offered: ProofOnly<List<Lead>> = proof_only([]),
  pub readonly room: Int,
  by_circle: Map<Circle, Lead> = Map(),
  pub readonly floor: F32 = -1.0,  // No lead that was left out has a higher ceiling.
}
  claim @floor >= -1.0 and (@room < Int.max_value() or @floor == -1.0)
  claim every circle, lead in @by_circle {
    lead.circle == circle
      and @shape.allows(circle)
      and lead.ceiling > @floor
      and is_among(lead, @offered)
  }

  claim every lead in @offered {
    @by_circle.has(lead.circle) or is_too_low(lead.circle, @offered, @floor)
  }

pub spec fn is_among(lead: Lead, leads: [Lead]) -> Bool {
  any other in leads { identical(other, lead) }
}

// The circle was offered with a ceiling that isn't above the floor.
pub spec fn is_too_low(circle: Circle, offered: [Lead], floor: F32) -> Bool {
  any lead in offered { lead.circle == circle and lead.ceiling <= floor }
}

pub fn Shortlist.new(shape: Shape, room: Int) -> Shortlist { Shortlist { shape, room } }

// Of two leads with one circle, the earlier is kept.
pub fn Shortlist.add(edit self, lead: Lead) {
  proved require @shape.allows(lead.circle)
  claim identical(@offered, old @offered + [lead])

  @offered = proof_only(@offered + [lead])
  if lead.ceiling <= @floor { return }

  edit listed = @by_circle.get_or_insert(lead.circle, lead)
  if lead.turn < listed.turn { listed = lead }
  if @by_circle.size / 3 * 2 > @room { @trim() }
}

fn Shortlist.trim(edit self) {
  if @by_circle.size <= @room { return }

  var ceilings = @by_circle.map((_, lead) => lead.ceiling)
  ceilings.sort_by_int(ceiling => -Int(ceiling.bits()))  // That's their order, as none is negative.
  floor = ceilings[@room]
  @by_circle.retain((_, lead) => lead.ceiling > floor)
  @floor = floor
}

// Returns the leads and the floor.
pub fn Shortlist.finish(take self) -> (List<Lead>, F32) {
  claim every lead in result.0 { @shape.allows(lead.circle) }
  claim if @room == Int.max_value() { result.1 == -1.0 }

  // A circle is only left out if its ceiling isn't above the floor.
  claim every lead in @offered {
    (any kept in result.0 { kept.circle == lead.circle })
      or is_too_low(lead.circle, @offered, result.1)
  }

  @trim()
  (@by_circle.values(), @floor)
}
