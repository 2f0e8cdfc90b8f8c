import cli
import io
import ./bulk
import ./choice
import ./league { League, Round }
import ./outcome { Outcome }
import ./real_files/disk_file
import ./real_files/keeping
import ./simulated_array { DiskArray }
import ./story
import ./teams

// The records are only written once, so the array that's checked is the one that was smashed.
claim before DiskArray.new(_, _) { DiskArray.new never called }

// Input that has ended is never read again, since a terminal would wait for more.
claim before io.read_stdin_line(_) { io.read_stdin_line never returned none }
claim never uses Stdin except [io.read_stdin_line]

// Stores a club's trophy records, or your own file, on disks laid out by a round robin, and rescues
// any two of them.
data Options { command: Command }

type Command =
  | watch(disks: List<Text>, Story)  // smash some disks, and watch the records return
  | play(disks: List<Text>, Story)  // smash some disks, and find each step yourself
  | bulk(disks: List<Text>, Bulk)  // time a large rescue, without the story
  | store(file: cli.File, folder: cli.File, Store)  // keep a file of up to 1,000 MB on disks
  | check(folder: cli.File)  // find the missing and damaged disks in a folder
  | fetch(folder: cli.File, file: cli.File?, Fetch)  // get the stored file back, or print it
  | repair(folder: cli.File)  // rewrite the missing and damaged disks

data Story {
  prime: Int = 7,          // how many disks: 3, 5, 7 or 11
  pause: Duration = 1.5s,  // how long each scene stays on a terminal
}

data Bulk {
  prime: Int = 7,                  // how many disks, which may be any odd prime below 65,536
  megabytes: bulk.Megabytes = 64,  // how much to store
}

data Store {
  prime: Int = 7,  // how many disks, which may be any odd prime up to 101
}

data Fetch {
  force: Bool,  // replace the file if it's already there
}

Options is cli.Cli { command as "COMMAND" }
Story is cli.Cli { prime as "-p --prime" }
Bulk is cli.Cli { prime as "-p --prime", megabytes as "-m --megabytes" }
Store is cli.Cli { prime as "-p --prime" }
Fetch is cli.Cli { force as "-f --force" }

fn league_of(prime: Int) -> League {
  League.of(prime) else fail cli.invalid("rescue", "--prime must be an odd prime below 65,536")
}

fn small_league_of(prime: Int) -> League {
  if League.of(prime) is some(league) and teams.can_name(league) { return league }
  fail cli.invalid("rescue", "--prime must be 3, 5, 7 or 11, though bulk takes larger ones")
}

fn stored_league_of(prime: Int) -> League {
  if League.of(prime) is some(league) and prime <= disk_file.max_disks { return league }
  fail cli.invalid("rescue", "--prime must be an odd prime up to 101")
}

fn disks_of(league: League, words: [Text]) -> List<Round> {
  choice.disks(league, words) catch e { fail cli.invalid("rescue", "{e}") }
}

fn tell(role: story.Role, words: [Text], options: Story) -> Outcome {
  league = small_league_of(options.prime)
  picked: List<Round>? = if words.is_empty() { none } else { disks_of(league, words) }
  story.tell(role, league, picked, options.pause)
}

// Returns the exit code.
fn run(command: Command) -> u8 {
  // Each command gets what the command line asked for.
  claim before bulk.run(league, megabytes, smashed) {
    command is :bulk(words, options)
      and league.prime == options.prime
      and megabytes == options.megabytes
      and choice.names(words, smashed)
  }

  claim before story.tell(role, league, picked, pause) {
    command is :watch(words, options) | :play(words, options)
      and (role == :play) == (command is :play(_, _))
      and league.prime == options.prime
      and pause == options.pause
      and if picked is some(rounds) { choice.names(words, rounds) } else { words.is_empty() }
  }

  claim before keeping.fetch(_, _, is_forced) {
    command is :fetch(_, _, options) and is_forced == options.force
  }

  match command {
    :watch(words, options) => tell(:watch, words, options).exit_code
    :play(words, options) => tell(:play, words, options).exit_code
    :bulk(words, options) => {
      league = league_of(options.prime)
      bulk.run(league, options.megabytes, disks_of(league, words)).exit_code
    }
    :store(file, folder, options) =>
      keeping.store(file.path(), folder.path(), stored_league_of(options.prime)).exit_code
    :check(folder) => keeping.check(folder.path()).exit_code
    :fetch(folder, file, options) =>
      keeping.fetch(folder.path(), file?.path(), options.force).exit_code
    :repair(folder) => keeping.repair(folder.path()).exit_code
  }
}

fn main() -> u8 {
  // A simulated rescue that runs to its end exits with 1 if too much was lost. Otherwise it has
  // passed the final check, and exits with 0.
  claim (every run(command) returned _ { command is not :watch(_, _) | :play(_, _) | :bulk(_, _) })
    or (result == 1 and DiskArray.plan failed _)
    or (result == 0 and DiskArray.plan never failed and outcome.verify returned _)

  options = cli.read<Options>("rescue") catch e { return cli.report(e) }
  run(options.command) catch e {
    match e {
      cli.Error(mistake) => cli.report(mistake)
      story.NothingPicked(_) => io.report(2, "rescue: the input ended before any disk was picked")
      else => io.report(2, "rescue: {e}")  // Each of the others words its own refusal.
    }
  }
}
