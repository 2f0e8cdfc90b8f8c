// How a rescue ended. Success is never taken on trust: the disks are compared with what was
// written.
import ./records { Ledger }
import ./simulated_array { DiskArray }

pub table Outcome | exit_code: u8 {
  rescued         | 0
  unrecoverable   | 1
}

// The original is only used here, after the rescue is over.
pub fn verify(array: DiskArray, original: Ledger) -> Text {
  // It only returns if what it says is true.
  claim array.is_whole() and array.holds(original.whole()) and array.has_right_parity()

  audit = array.audit(original) else panic("the rescue left a block out")
  if not audit.is_as_written { panic("the rescue changed the records") }
  if not audit.parity_agrees { panic("the rescue left wrong parity") }
  "All {original.size().with_commas()} bytes are as written, and parity agrees with a fresh count."
}
