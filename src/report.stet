// Lays out a search's findings for a person to read.
import unicode
import ./geometry { holes_on_rim }
import ./house { House }
import ./meters
import ./search { Findings, Settings }
import ./site { Site }

pub fn text(site: Site, settings: Settings, findings: Findings) -> Text {
  proved require every house in findings.houses { house.lists_its_rim(site) }

  body = if findings.houses.is_empty() {
    "No ring of {settings.min_holes} or more holes was found.\n"
  } else {
    ranking(findings.houses, site)
      + "\nSupporting holes, clockwise from north:\n"
      + support(findings.houses)
  }

  heading(site, settings, findings) + "\n" + body
}

fn heading(site: Site, settings: Settings, findings: Findings) -> Text {
  shape = settings.shape
  holes = site.size().with_noun("hole", "holes")
  circles = findings.circles_counted.with_noun("circle", "circles")
  var lines = "Tried {circles} among {holes}, with seed {settings.seed}.\n"
  lines.add("Radius {meters.text(shape.min_radius)} to {meters.text(shape.max_radius)} m, ")
  lines.add("tolerance {meters.text(shape.tolerance)} m.\n")
  if site.is_rounded {
    lines.add("Positions were rounded to the millimeter, so 1 mm was taken off the tolerance.\n")
  }

  lines
}

fn ranking(houses: [House], site: Site) -> Text {
  proved require every house in houses { house.lists_its_rim(site) }

  var rows: List<List<Text>> = [
    ["rank", "score", "center x", "center y", "radius", "holes", "misfit"],
  ]
  for index, house in houses { rows.push(ranking_row(index + 1, house, site)) }
  unicode.format_table(rows, List.filled(rows[0].size, unicode.Align.right))
}

// A circle is printed in full, so that anyone can check its holes against these very numbers.
fn ranking_row(rank: Int, house: House, _site: Site) -> List<Text> {
  proved require house.lists_its_rim(_site)

  // The "holes" column has the number of the site's holes that are on the rim and fit.
  claim result.size == 7
    and result[5].bytes == signed_decimal(
      holes_on_rim(_site.positions_for(house.ring.kind), house.ring.circle, house.tolerance)
    )

  circle = house.ring.circle
  [
    "{rank}",
    house.ring.score.to_fixed(1),
    meters.text(circle.center.x),
    meters.text(circle.center.y),
    meters.text(circle.radius),
    "{house.holes.size}",
    (house.ring.misfit / 1000.0).to_fixed(3),
  ]
}

fn support(houses: [House]) -> Text {
  var rows = List<List<Text>>()
  for index, house in houses {
    ids = house.holes.map(hole => printed_id(hole.id))
    rows.push(["{index + 1}".pad_start("rank".size), ids.join(", ")])
  }

  unicode.format_table(rows, [:right])
}

// Quotes an id that could be read as two, or that the table would change into another.
fn printed_id(id: Str) -> Text {
  characters = id.char_list()
  if not characters.any(c => c is ',' | '"' or c.is_unsafe_to_print()) { return id }

  var quoted = "\""
  for c in characters {
    if c.is_unsafe_to_print() {
      quoted.add(`\u{` + Int(c).hex(1) + `}`)
    } else {
      if c is '"' | '\\' { quoted.add("\\") }
      quoted.push_char(c)
    }
  }

  quoted + "\""
}
