// The command line. Only this module reads or prints anything.
must terminate
must be proved

import cli
import io
import system
import ./fit { Shape }
import ./meters { Meters }
import ./report
import ./sample
import ./search { Count, Settings }
import ./site { Grouping }
import ./site_file

// Searches an excavation's post holes for rings, and ranks the likeliest roundhouses.
type Command =
  | search(file: cli.FileOrDash, SearchOptions)  // rank the rings in a CSV file of x, y and id
  | sample(SampleOptions)  // print a made-up site, with rings planted among clutter

type RadiusOption = Meters where 0 < it <= 40, "must be above 0 and at most 40 meters"
type ToleranceOption = Meters where 0 < it <= 5, "must be above 0 and at most 5 meters"
type SpreadOption = Decimal(3) where it >= 0, "must be 0 or more"
type MinHoles = Int where it >= 4, "must be at least 4, since any three holes lie on a circle"

data SearchOptions {
  min_radius: RadiusOption = 2.5,     // the smallest house
  max_radius: RadiusOption = 7.5,     // the largest house
  tolerance: ToleranceOption = 0.15,  // how far a hole may be from the rim
  min_holes: MinHoles = 6,            // the fewest holes that make a house
  proposals: Count = 500_000,         // how many circles to try
  top: Count = 10,                    // how many houses to list
  seed: u64 = 1,                      // the same seed gives the same list
  same: Text?,                        // a house's holes have the same text in this column
  alike: Text?,                       // their numbers in this column differ by at most --spread
  spread: SpreadOption?,              // how far apart those numbers may be
  // round centers and radii to the centimeter, if the rim keeps its holes and stays in range
  centimeters: Bool,
}
  where min_radius <= max_radius, "--min-radius is above --max-radius",
    tolerance < min_radius, "--tolerance must be below --min-radius",
    alike is none or spread is not none, "--alike needs --spread",
    spread is none or alike is not none, "--spread needs --alike"

data SampleOptions {
  holes: Size = 3000,   // how many holes, including the rings' posts
  rings: Size = 5,      // how many rings to plant
  width: Meters = 150,  // the side of the square site
  seed: u64 = 1,        // the same seed gives the same site
} where 15 <= width <= 1_000_000_000, "--width must be from 15 to 1e9 meters"

Command is cli.Cli

SearchOptions is cli.Cli {
  min_radius as "--min-radius METERS",
  max_radius as "--max-radius METERS",
  tolerance as "--tolerance METERS",
  same as "--same COLUMN",
  alike as "--alike COLUMN",
  spread as "--spread N"
}

SampleOptions is cli.Cli { width as "--width METERS" }

// The input or the options were wrong. This holds the message for the user.
type Refusal { message: Text }

fn read_site(file: cli.FileOrDash, grouping: Grouping) -> site.Site {
  bytes = io.reader_or_stdin(file.path()).read_all() catch e { fail Refusal { message: "{e}" } }
  text = bytes.utf8() else fail Refusal { message: "the site isn't UTF-8 text" }
  site_file.parse(text, grouping) catch e { fail Refusal { message: e.message() } }
}

fn run_search(file: cli.FileOrDash, options: SearchOptions) -> Text {
  settings = Settings {
    shape: Shape {
      min_radius: options.min_radius.units,
      max_radius: options.max_radius.units,
      tolerance: options.tolerance.units,
    },
    min_holes: options.min_holes,
    proposals: options.proposals,
    top: options.top,
    seed: options.seed,
  }

  spread = options.spread?.units else 0
  excavation = read_site(file, Grouping { same: options.same, alike: options.alike, spread })
  report.text(excavation, settings, search.search(excavation, settings), options.centimeters)
}

fn run_sample(options: SampleOptions) -> Text {
  made = sample.make(options.holes, options.rings, options.width.units, options.seed) catch _ {
    fail Refusal { message: "--holes is too few for the posts of that many rings" }
  }

  made.to_csv()
}

fn run(command: Command) -> Text {
  match command {
    :search(file, options) => run_search(file, options)
    :sample(options) => run_sample(options)
  }
}

fn main() -> u8 {
  command = cli.read<Command>("roundhouses") catch e { return cli.report(e) }
  output = run(command) catch refusal {
    return io.report(2, "roundhouses: {system.unquoted_line(refusal.message)}")
  }

  io.with_stdout(add => add(output)) catch e {
    return io.report(1, "roundhouses: the output is incomplete: {e}")
  }

  0
}
