// The rescue that `check`, `fetch` and `repair` each attempt, and its report of the lost disks.
//
// The attempt itself prints nothing, so that a refusal can be a command's only line. The report is
// printed by `Attempt.report` alone. That comes after `--force` has replaced its file, which may
// still be refused, but before any other write.
import io
import ../wording
import ../zigzag { Unrecoverable }
import ./rescue { WrongDigest }
import ./survey { Survey }

// Where a command's reports go.
pub type Stream = output | error

pub fn Stream.print(self, line: Str) {
  match self {
    :output => Console.print(line)
    :error => io.print_error(line)
  }
}

pub type Verdict = rescued(List<u8>) | unrecoverable(Unrecoverable) | wrong_digest

// A rescue in memory, of which nothing has been said yet.
pub type Attempt { losses: List<Text>, pub readonly verdict: Verdict }

// It fails if the sound disks are outnumbered. They may be another store's, so they get no report.
pub fn Attempt.new(take found: Survey) -> Attempt fails rescue.Outnumbered {
  claim if succeeds {
    (result.verdict is :unrecoverable(_)) == ((old found).lost.size > 2)
  }

  claim if succeeds and result.verdict is :rescued(contents) {
    rescue.contents_of returned contents
  }

  losses = describe_losses(found)
  verdict = Verdict.rescued(rescue.contents_of(found)) catch e {
    match e {
      Unrecoverable(reason) => :unrecoverable(reason)
      WrongDigest(_) => :wrong_digest
      rescue.Outnumbered(reason) => fail reason
    }
  }

  Attempt { losses, verdict }
}

// Prints the report, and returns the stored file unless too many disks are lost.
pub fn Attempt.report(take self, stream: Stream) -> List<u8>? fails WrongDigest {
  claim if succeeds {
    (result is none) == ((old self).verdict is :unrecoverable(_))
  }

  claim if succeeds and result is some(contents) { (old self).verdict == :rescued(contents) }
  claim if stream == :error { Console.print never called }

  for line in @losses { stream.print(line) }
  match take @verdict {
    :rescued(contents) => contents
    :unrecoverable(reason) => {
      stream.print(wording.unrecoverable(reason.lost_disks))
      none
    }
    :wrong_digest => fail WrongDigest {}
  }
}

// A line for each lost disk.
fn describe_losses(found: Survey) -> List<Text> {
  found.lost.map(round => {
    state = match found.files[round] {
      :missing => "is missing"
      :unreadable => "can't be read"
      :not_file | :bytes(_, _) => "is damaged"
    }

    "Disk {wording.disk_number(round)} {state}."
  })
}
