// An excavation's post holes.
import ./dig { Dig }
import ./geometry { Point }
import ./ids { Ids }
import ./kinds { Kind, Spread, Traits, is_of_kind }
import ./lists { filters_swap }

pub data Hole { id: Text, position: Point }

// The columns that say which holes belong together, spelled as the options spell them.
pub data Grouping { same: Text? = none, alike: Text? = none, spread: Spread = 0 }

pub type Site {
  pub readonly positions: List<Point>,
  pub readonly dig: Dig,
  ids: Ids,
  pub readonly is_rounded: Bool,  // Some position was given more finely than a millimeter.
  pub readonly grouping: Grouping,
  pub readonly texts: List<Text>,  // the different texts of the --same column
  recorded: List<Traits>,          // one for each hole, unless no column was named
}
  claim @ids.size() == @positions.size

Site is Equal

pub fn Site.new(
  take positions: List<Point>,
  take ids: Ids,
  is_rounded: Bool,
  take grouping: Grouping = Grouping {},
  take texts: List<Text> = [],
  take recorded: List<Traits> = [],
) -> Site {
  proved require ids.size() == positions.size

  Site { dig: Dig(positions), positions, ids, is_rounded, grouping, texts, recorded }
}

pub fn Site.size(self) -> Size { @positions.size }

pub fn Site.has_traits(self) -> Bool { not @recorded.is_empty() }

pub spec fn Site.traits_at(self, index: Int) -> Traits { @recorded.get(index) else Traits {} }

pub fn Site.traits(self, index: Size) -> Traits {
  claim result == @traits_at(index)

  if @has_traits() { @recorded[index] } else { Traits {} }
}

pub spec fn Site.fits_at(self, index: Int, kind: Kind) -> Bool {
  is_of_kind(@traits_at(index), kind, @grouping.spread)
}

pub spec fn Site.position_at(self, index: Int) -> Point {
  @positions.get(index) else Point { x: 0, y: 0 }
}

// The site as it would be with only the holes that fit.
pub spec fn Site.positions_for(self, kind: Kind) -> [Point] {
  range_list(0, @size()).filter(index => @fits_at(index, kind)).map(index => @position_at(index))
}

// It makes no difference whether holes are picked out by their kind first, or by their position.
pub proof fn kind_first_or_last(site: Site, kind: Kind, test: fn(Point) -> Bool) {
  spec holes = site.positions
  claim site.positions_for(kind).filter(test)
    == range_list(0, holes.size)
      .filter(index => test(holes[index]))
      .filter(index => site.fits_at(index, kind))
      .map(index => site.position_at(index))

  all = range_list(0, holes.size)
  filters_swap(all, index => site.fits_at(index, kind), index => site.position_at(index), test)
}

pub proof fn all_fit_without_traits(site: Site, kind: Kind) {
  require not site.has_traits()
  claim site.positions_for(kind) == site.positions
}

pub fn Site.fits(self, index: Size, kind: Kind) -> Bool {
  claim result == @fits_at(index, kind)

  kind.fits(@traits(index), @grouping.spread)
}

// Whether this is the site's hole with that index, by both its id and its position.
pub spec fn Site.has_at(self, index: Int, hole: Hole) -> Bool {
  0 <= index < @size() and hole.id.bytes == @ids.at(index) and hole.position == @positions[index]
}

pub fn Site.hole(self, index: Size) -> Hole {
  claim @has_at(index, result)

  Hole { id: @ids.get(index), position: @positions[index] }
}

pub fn Site.of(holes: [Hole], is_rounded: Bool = false) -> Site {
  claim result.size() == holes.size and every index, hole in holes { result.has_at(index, hole) }

  var ids = Ids()
  for hole in holes { ids.add(hole.id) }

  Site(holes.map(hole => hole.position), ids, is_rounded)
}
