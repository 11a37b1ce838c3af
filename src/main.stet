// The command line. Only this module reads or prints anything.
import cli
import io
import system
import ./meters { Meters }
import ./sample

// Searches an excavation's post holes for rings, and ranks the likeliest roundhouses.
type Command =
  | sample(SampleOptions)  // print a made-up site, with rings planted among clutter

data SampleOptions {
  holes: Size = 3000,   // how many holes, including the rings' posts
  rings: Size = 5,      // how many rings to plant
  width: Meters = 150,  // the side of the square site
  seed: u64 = 1,        // the same seed gives the same site
} where 15 <= width <= 1_000_000_000, "--width must be from 15 to 1e9 meters"

Command is cli.Cli
SampleOptions is cli.Cli { width as "--width METERS" }

// The input or the options were wrong. This holds the message for the user.
type Refusal { message: Text }

fn run_sample(options: SampleOptions) -> Text {
  made = sample.make(options.holes, options.rings, options.width.units, options.seed) catch _ {
    fail Refusal { message: "--holes is too few for the posts of that many rings" }
  }

  made.to_csv()
}

fn run(command: Command) -> Text {
  match command {
    :sample(options) => run_sample(options)
  }
}

fn main() -> u8 {
  command = cli.read<Command>("roundhouses") catch e { return cli.report(e) }
  output = run(command) catch refusal {
    return io.report(2, "roundhouses: {system.unquoted_line(refusal.message)}")
  }

  io.with_stdout(add => add(output)) catch e {
    return io.report(1, "roundhouses: the output is incomplete: {e}")
  }

  0
}
