// One reading of one person's gauge, and whether it counts.
import json { Json }
import ./air { Reading }

pub type Status =
  | counted
  // It would make air seem to last longer, so it mustn't begin to count when its time comes.
  | from_future
  // Withdrawn for good, by a void line or by a correction that gave the same figure.
  | voided
  // Withdrawn for now, by a correction whose other figure may be a slip. It holds the latest
  // reading in that run of corrections.
  | replaced(Reading)

pub type Report {
  pub readonly name: Text,
  pub readonly reading: Reading,
  // This and `replaced_by` are how record.json holds a Status. They're private, so that nothing
  // else has to read them together, and are kept as they're saved, so that a save converts nothing.
  saved_status: SavedStatus,
  // The reading that would have replaced this one, had it not been a repeat. Replacing that one
  // replaces both.
  pub repeated_by: Reading? = none,
  replaced_by: Reading? = none,
}

type SavedStatus = counted | from_future | withdrawn

pub Report is Json { saved_status as "status" }
pub SavedStatus is Json { withdrawn as "voided" }

pub fn Report.new(name: Str, reading: Reading, status: Status) -> Report {
  claim result.name == name and result.reading == reading and result.status() == status

  var report = Report { name, reading, saved_status: :counted }
  report.set_status(status)
  report
}

pub fn Report.status(self) -> Status {
  match (@saved_status, @replaced_by) {
    (:counted, _) => :counted
    (:from_future, _) => :from_future
    (:withdrawn, none) => :voided
    (:withdrawn, some(latest)) => :replaced(latest)
  }
}

pub fn Report.set_status(edit self, status: Status) {
  claim @status() == status
  claim @name == old @name and @reading == old @reading and @repeated_by == old @repeated_by

  match status {
    :counted => (@saved_status, @replaced_by) = (:counted, none)
    :from_future => (@saved_status, @replaced_by) = (:from_future, none)
    :voided => (@saved_status, @replaced_by) = (:withdrawn, none)
    :replaced(latest) => (@saved_status, @replaced_by) = (:withdrawn, latest)
  }
}

pub spec fn Report.is_gone_for_good(self) -> Bool { @status() is :from_future | :voided }
