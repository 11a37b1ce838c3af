// Which holes are listed on a rim, as they were written in the file.
import random
import server/scenarios { run_command }
import ../main { expect_report, with_tool }
import ./sites

test "a hole that only rounding would bring within the tolerance isn't listed" with scenarios {
  command = "search - --min-radius 5 --max-radius 5 --tolerance 0.001 --proposals 300"
  with_tool(() => {
    expect run_command(command, input: sites.hut + "\neast,105.001,200").stdout.contains("east")
    rounded = run_command(command, input: sites.hut + "\neast,105.0014,200").stdout
    expect rounded.contains("1 mm was taken off the tolerance")
    expect rounded.contains("   1  north, ne, se, sw, west, nw\n")
  })
}

// A hole as it's written in the file, in tenths of a millimeter.
data Written { id: Text, x: Int, y: Int }

type Tenths = Decimal(4)

fn tenths(meters: Str) -> Int { Tenths.read(meters)?.units else panic("it's a number") }

fn any_file(step: Int, edit rng: random.Rng) -> List<Written> {
  (west, south) = rng.choice([(0, 0), (-6000, -6000), (4_510_000_000, 61_234_560_000)]) else (0, 0)
  List.filled_by(rng.between(30, 90), index => Written {
    id: "{rng.choice(["P", "Grube ü", "柱"]) else ""}{index}",
    x: west + step * rng.below(1200 / step),
    y: south + step * rng.below(1200 / step),
  })
}

// This reads only the file and the printed report. The houses are tiny, so that many holes are
// within a millimeter of a rim's edge.
test "the printed houses are true of the positions in the file" (seed: u64) with scenarios {
  var rng = random.new(seed)
  step = each(10, 1)  // With 1, the program has to round.
  holes = any_file(step, edit rng)
  file = "y,id,x\n"
    + holes.map(hole => "{Tenths.units(hole.y)},{hole.id},{Tenths.units(hole.x)}\n").join("")
  options = "--min-radius 0.03 --max-radius 0.05 --tolerance 0.004 --min-holes 4 --proposals 900"
    + each("", " --centimeters")
  with_tool(() => {
    (ranking, lists) = run_command("search - {options}", input: file).stdout.cut_text("north:\n")
    rows = ranking.lines().filter(line => line.starts_with("  ")).map(line => line.words().list())
    supports = (lists else panic("such a crowd has houses")).lines()
    expect rows.size == supports.size and rows.size > 0
    for rank, row in rows {
      (x, y, radius) = (tenths(row[2]), tenths(row[3]), tenths(row[4]))
      ids = supports[rank].trim().trim_prefix("{rank + 1}  ").split_text(", ")
      expect 300 <= radius <= 500 and row[5] == "{ids.size}"
      expect rank == 0 or tenths(row[1]) <= tenths(rows[rank - 1][1])
      expect ids.all(id => holes.any(hole => hole.id == id))

      // Rounding costs a millimeter of the tolerance, and moves a hole by under 0.8 more.
      surely = if step == 1 { 22 } else { 40 }
      for hole in holes {
        squared = (hole.x - x).pow(2) + (hole.y - y).pow(2)
        times = ids.count(id => id == hole.id)
        expect times <= Int((radius - 40).pow(2) <= squared <= (radius + 40).pow(2))
        expect times >= Int((radius - surely).pow(2) <= squared <= (radius + surely).pow(2))
      }
    }
  })
}

test "a hole exactly at the tolerance is on the rim" with scenarios {
  expected = """
    Tried 2,000 circles among 12 holes, with seed 1.
    Radius 5.000 to 5.000 m, tolerance 0.150 m.

    rank  score  center x  center y  radius  holes  misfit
       1   11.0    10.000    20.000   5.000     12   0.061

    Supporting holes, clockwise from north:
       1  p1, p2, p3, east, p4, p5, p6, p7, p8, west, p9, p10

    """
  expect_report(
    sites.at_the_tolerance,
    "--min-radius 5 --max-radius 5 --proposals 2000 --top 1",
    expected,
  )
}

test "the millimeter that rounding costs can put a ring out of range" with scenarios {
  expected = """
    Tried 0 circles among 8 holes, with seed 1.
    Radius 2.500 to 5.000 m, tolerance 0.150 m.
    Positions were rounded to the millimeter, so 1 mm was taken off the tolerance.

    No ring of 6 or more holes was found.

    """
  expect_report(sites.barely_in_range, "--max-radius 5 --proposals 2000", expected)
}
