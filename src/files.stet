// The files in a drill's folder. While the board is up, tasks of their own use the disk, so that a
// slow one can't stop the countdowns.
import cores
import io
import json
import tasks
import ./record { Record }
import ./roster { Roster }

const read_interval = 500ms
const save_interval = 100ms
const disk_time_limit = 5s

pub type Failure { pub message: LogLine }

pub type ReportFile = contents(Frozen<Text>) | unreadable(Text)

// What those tasks and the screen pass to each other.
pub shared port Mail = Tray { post_reports, reports, post_record, unsaved, post_save, save_failure }

pub type Tray {
  report_file: ReportFile? = none,
  latest: (Int, Frozen<Record>)? = none,
  saved_revision: Int = 0,
  failure: Text? = none,
}

pub fn Tray.new() -> Tray { Tray {} }
fn Tray.post_reports(edit self, take file: ReportFile) { @report_file = file }
fn Tray.reports(self) -> ReportFile? { @report_file }

fn Tray.post_record(edit self, revision: Int, take record: Frozen<Record>) {
  @latest = (revision, record)
}

fn Tray.save_failure(self) -> Text? { @failure }

fn Tray.unsaved(self) -> (Int, Frozen<Record>)? {
  if @latest is some((revision, _)) and revision != @saved_revision { @latest } else { none }
}

fn Tray.post_save(edit self, revision: Int, take failure: Text?) {
  if failure is none { @saved_revision = revision }
  @failure = failure
}

pub fn load_roster(folder: Path) -> Roster {
  roster.parse(io.read_text("{folder}/roster.txt")) catch e {
    fail Failure { message: "can't use roster.txt: {e}" }
  }
}

// A damaged record is an error and not a fresh start, which would show that nobody is inside.
pub fn load_record(folder: Path) -> Record {
  {
    saved = io.read("{folder}/record.json") catch io.Error { reason: :missing, .. } {
      return Record.new()
    }

    json.decode_saved<Record>(saved)
  } catch e {
    fail Failure { message: "can't use record.json: {e}" }
  }
}

pub fn save_record(folder: Path, record: Record) {
  path: Path = "{folder}/record.json"
  text = json.encode(record)
  use_disk(() => io.save(path, text))
}

// Two boards would each overwrite the other's record of who is inside.
pub fn lock(folder: Path) -> io.Lock {
  io.lock("{folder}/", 0s) catch e {
    if e.reason is :busy {
      fail Failure { message: "another board is open on that folder" }
    }

    fail Failure { message: "can't lock the folder: {e}" }
  }
}

pub fn read_reports(folder: Path) -> ReportFile {
  path: Path = "{folder}/reports.txt"
  bytes = use_disk(() => io.read(path)) catch e { return :unreadable(e.reason) }
  :contents(Frozen.of(bytes.utf8_lossy()))
}

// The file is read whole each time, since it may have been edited or replaced.
pub fn watch_reports(folder: Path) {
  loop {
    Mail.post_reports(read_reports(folder))
    if tasks.sleep(read_interval) is not :woke { return }
  }
}

// The drill won't wait for a full disk, so a save that fails is shown and tried again.
pub fn keep_saving(folder: Path) {
  while tasks.sleep(save_interval) is :woke {
    (revision, record) = Mail.unsaved() else continue
    var failure: Text? = none
    save_record(folder, record.value) catch e { failure = e.reason }
    Mail.post_save(revision, failure)
  }
}

pub data DiskFailure { reason: Text }

fn use_disk<R: Owned>(work: concurrent fn() -> R fails io.Error) -> R {
  tasks.limit_waits(disk_time_limit, () => cores.without_blocking(work)) catch e {
    fail match e {
      io.Error(failure) => DiskFailure { reason: "{failure.unquoted()}" }
      cores.Interrupted(_) => DiskFailure { reason: "the disk takes too long" }
    }
  }
}
