// A row's outcome, which is its cutoff or the reason it has none. The report and the disposal list
// both end with these columns.

import time { Date }
import ./cutoffs { Cutoff }

// Why one row has no cutoff.
pub data Refusal { reason: Text }

// A trigger that isn't a date refuses just its own row.
pub fn parse_trigger(cell: Str) -> Date {
  Date.parse(cell.trim())
    else fail Refusal { reason: "the trigger isn't a date written as YYYY-MM-DD" }
}

pub const columns: List<Text> = ["cutoff", "counted_from", "counted_to", "notes", "refused"]

// What's printed in each of the columns. One that isn't given is empty.
pub data Outcome {
  cutoff: Text = "",
  counted_from: Text = "",
  counted_to: Text = "",
  notes: Text = "",
  refused: Text = "",
}

pub fn Outcome.placed(cutoff: Cutoff) -> Outcome {
  Outcome {
    cutoff: "{cutoff.date}",
    counted_from: "{cutoff.counted_from}",
    counted_to: "{cutoff.counted_to}",
    notes: cutoff.notes().join("; "),
  }
}

// These are in the order of `columns`.
pub fn Outcome.cells(take self) -> List<Text> {
  [@cutoff, @counted_from, @counted_to, @notes, @refused]
}
