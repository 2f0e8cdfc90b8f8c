import cli
import ./bulk
import ./choice
import ./league { League }
import ./outcome { Outcome }

// Stores a club's trophy records on disks laid out by a round robin, and rescues any two of them.
data Options { command: Command }

type Command =
  | bulk(disks: List<Text>, Bulk)  // time a large rescue, without the story

data Bulk {
  prime: Int = 7,                  // how many disks, which may be any odd prime
  megabytes: bulk.Megabytes = 64,  // how much to store
}

Options is cli.Cli { command as "COMMAND" }
Bulk is cli.Cli { prime as "-p --prime", megabytes as "-m --megabytes" }

fn run(command: Command) -> Outcome {
  match command {
    :bulk(words, options) => {
      league = League.of(options.prime)
        else fail cli.invalid("rescue", "--prime must be an odd prime below 65,536")
      smashed = choice.disks(league, words) catch e { fail cli.invalid("rescue", "{e}") }
      bulk.run(league, options.megabytes, smashed)
    }
  }
}

fn main() -> u8 {
  options = cli.read<Options>("rescue") catch e { return cli.report(e) }
  ending = run(options.command) catch e { return cli.report(e) }
  ending.exit_code
}
