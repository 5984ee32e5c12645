// The command line.
import cli
import io
import ./layout { Count, Layout }
import ./script
import ./session
import ./storm

// Simulates a cluster that keeps museum conservation records, with hinted handoff.
data Options {
  nodes: Count = 5,   // how many nodes the cluster has
  owners: Count = 3,  // how many of them own each record
  seed: Int = 1,      // the same seed always gives the same run
  trace: Bool,        // also print every message that arrives
  command: Command,
} where owners <= nodes, "--owners can't be more than --nodes"

type Command =
  | run(script: cli.FileOrDash)  // play a script, or standard input for -
  | storm(records: Count)        // write this many records while things fail at random
  | place(object: Text)          // say which nodes keep an object's records

Options is cli.Cli {
  nodes as "--nodes N", owners as "--owners N", seed as "--seed N", command as "COMMAND"
}

fn print_placement(layout: Layout, object: Str) {
  Console.print("owners: {layout.owners(object)}")
  Console.print("fallbacks: {layout.fallbacks(object)}")
}

// Reads the whole script first, so a mistake in it means that nothing is played.
fn run_script(options: Options, layout: Layout, file: cli.FileOrDash) -> u8 {
  source = io.reader_or_stdin(file.path()).read_all() catch e {
    return io.report(2, "handoff: {e}")
  }

  steps = script.parse(source, layout) catch bad {
    return io.report(1, "handoff: line {bad.number}: {bad.problem.message}")
  }

  session.play_all(steps, layout, options.seed, options.trace)
  0
}

fn main() -> u8 {
  options = cli.read<Options>("handoff") catch e { return cli.report(e) }
  layout = Layout { node_count: options.nodes, owner_count: options.owners }
  match options.command {
    :run(file) => return run_script(options, layout, file)
    :storm(records) => {
      steps = storm.steps(layout, options.seed, records)
      session.play_all(steps, layout, options.seed, options.trace)
    }
    :place(object) => print_placement(layout, object)
  }

  0
}
