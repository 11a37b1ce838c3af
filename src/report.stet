// Lays out a search's findings for a person to read.
import unicode
import ./centimeters
import ./geometry { Circle, holes_on_rim }
import ./grid { Grid }
import ./house { House }
import ./meters
import ./search { Findings, Settings }
import ./site { Hole, Site }
import ./thousandths

pub fn text(site: Site, settings: Settings, findings: Findings, in_centimeters: Bool) -> Text {
  proved require every house in findings.houses { house.lists_its_rim(site) }

  body = if findings.houses.is_empty() {
    "No ring of {settings.min_holes} or more holes was found.\n"
  } else {
    ranks = if in_centimeters {
      house_table_in_centimeters(findings.houses, site, settings)
    } else {
      house_table(findings.houses, site, List.filled(findings.houses.size, none))
    }

    ranks
      + hole_lists("Supporting holes", findings.houses.map(house => house.holes[..]))
      + hole_lists("Other holes on the rim", findings.houses.map(house => house.others[..]))
  }

  heading(site, settings, findings) + "\n" + body
}

fn heading(site: Site, settings: Settings, findings: Findings) -> Text {
  shape = settings.shape
  holes = site.size().with_noun("hole", "holes")
  circles = findings.circles_counted.with_noun("circle", "circles")
  var lines = "Tried {circles} among {holes}, with seed {settings.seed}.\n"
  lines.add("Radius {meters.text(shape.min_radius)} to {meters.text(shape.max_radius)} m, ")
  lines.add("tolerance {meters.text(shape.tolerance)} m.\n")
  if site.is_rounded {
    lines.add("Positions were rounded to the millimeter, so 1 mm was taken off the tolerance.\n")
  }

  grouping = site.grouping
  if grouping.same is some(column) { lines.add("A house's holes have the same {column}.\n") }
  if grouping.alike is some(column) {
    lines.add(
      "A house's holes differ in {column} by at most {thousandths.text(grouping.spread)}.\n"
    )
  }

  lines
}

fn house_table_in_centimeters(houses: [House], site: Site, settings: Settings) -> Text {
  proved require every house in houses { house.lists_its_rim(site) }

  grid = Grid(site.positions, settings.shape.max_radius)
  rounded = houses.map(house => centimeters.circle_for(house, settings.shape, site, grid))
  var notes = ""
  for index, circle in rounded {
    if circle is not none { continue }

    notes.add("House {index + 1} isn't rounded, since that would change the holes on its rim ")
    notes.add("or put its radius out of range.\n")
  }

  house_table(houses, site, rounded) + if notes.is_empty() { "" } else { "\n{notes}" }
}

// `rounded` has the circle to print for each house that's given in centimeters.
fn house_table(houses: [House], site: Site, rounded: [Circle?]) -> Text {
  proved require every house in houses { house.lists_its_rim(site) }

  var rows: List<List<Text>> = [
    ["rank", "score", "center x", "center y", "radius", "holes", "misfit"],
  ]
  if site.grouping.same is some(column) { rows[0].push(column) }
  if site.grouping.alike is some(column) { rows[0].push(column) }
  for index, house in houses {
    var row = house_row(index + 1, house, rounded[index], site)
    if site.grouping.same is not none { row.push(text_cell(house, site)) }
    if site.grouping.alike is not none { row.push(numbers_cell(house, site)) }
    rows.push(row)
  }

  unicode.format_table(rows, List.filled(rows[0].size, unicode.Align.right))
}

// Anyone can check a house's holes against these very numbers, whether or not they're rounded.
fn house_row(rank: Int, house: House, rounded: Circle?, _site: Site) -> List<Text> {
  proved require house.lists_its_rim(_site)

  // The "holes" column has the number of the site's holes that are on the rim and fit.
  claim result.size == 7
    and result[5].bytes == signed_decimal(
      holes_on_rim(_site.positions_for(house.ring.kind), house.ring.circle, house.tolerance)
    )

  circle = rounded else house.ring.circle
  is_rounded = rounded is not none
  [
    "{rank}",
    house.ring.score.to_fixed(1),
    length_cell(circle.center.x, is_rounded),
    length_cell(circle.center.y, is_rounded),
    length_cell(circle.radius, is_rounded),
    "{house.holes.size}",
    (house.ring.misfit / 1000.0).to_fixed(3),
  ]
}

fn length_cell(millimeters: Int, is_rounded: Bool) -> Text {
  if is_rounded { meters.centimeter_text(millimeters) } else { meters.text(millimeters) }
}

fn text_cell(house: House, site: Site) -> Text {
  if house.ring.kind.text is some(id) { printed_id(site.texts[id]) } else { "-" }
}

fn numbers_cell(house: House, site: Site) -> Text {
  numbers = house.indexes.filter_map(index => site.traits(index).number)
  (some(least), some(greatest)) = (numbers.min(), numbers.max()) else return "-"
  "{thousandths.text(least)} to {thousandths.text(greatest)}"
}

// A section with a line for each house that has any of these holes, unless none has.
fn hole_lists(title: Str, by_rank: [[Hole]]) -> Text {
  var rows = List<List<Text>>()
  for index, holes in by_rank {
    if holes.is_empty() { continue }

    ids = holes.map(hole => printed_id(hole.id))
    rows.push(["{index + 1}".pad_start("rank".size), ids.join(", ")])
  }

  if rows.is_empty() { return "" }
  "\n{title}, clockwise from north:\n" + unicode.format_table(rows, [:right])
}

// Quotes an id that could be read as two, or that the table would change into another.
fn printed_id(id: Str) -> Text {
  characters = id.char_list()
  if not characters.any(c => c is ',' | '"' or c.is_unsafe_to_print()) { return id }

  var quoted = "\""
  for c in characters {
    if c.is_unsafe_to_print() {
      quoted.add(`\u{` + Int(c).hex(1) + `}`)
    } else {
      if c is '"' | '\\' { quoted.add("\\") }
      quoted.push_char(c)
    }
  }

  quoted + "\""
}
