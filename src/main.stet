// The command line. This is the only module that reads or prints.
import cli
import ./layout { Count, Layout }

// Simulates a cluster that keeps museum conservation records, with hinted handoff.
data Options {
  nodes: Count = 5,   // how many nodes the cluster has
  owners: Count = 3,  // how many of them own each record
  command: Command,
} where owners <= nodes, "--owners can't be more than --nodes"

type Command =
  | place(object: Text)  // say which nodes keep an object's records

Options is cli.Cli {
  nodes as "--nodes N", owners as "--owners N", command as "COMMAND"
}

fn print_placement(layout: Layout, object: Str) {
  Console.print("owners: {layout.owners(object)}")
  Console.print("fallbacks: {layout.fallbacks(object)}")
}

fn main() -> u8 {
  options = cli.read<Options>("handoff") catch e { return cli.report(e) }
  layout = Layout { node_count: options.nodes, owner_count: options.owners }
  match options.command {
    :place(object) => print_placement(layout, object)
  }

  0
}
