// The files in a drill's folder. While the board is up, tasks of their own use the disk, so that a
// slow one can't stop the countdowns.
import cores
import io
import json
import tasks
import ./folder { Folder }
import ./record { Record }
import ./roster { Roster }

const read_interval = 500ms
const save_interval = 100ms
const disk_time_limit = 5s

pub type Failure { pub message: LogLine }

pub type ReportFile = contents(Frozen<Text>) | unreadable(Text)

// What those tasks and the screen pass to each other.
pub shared port Mail = Tray { post_reports, reports, post_record, unsaved, post_save, save_failure }

pub type Tray {
  report_file: ReportFile? = none,
  latest: (Int, Frozen<Record>)? = none,
  saved_revision: Int = 0,
  failure: Text? = none,
}

pub fn Tray.new() -> Tray { Tray {} }
fn Tray.post_reports(edit self, take file: ReportFile) { @report_file = file }
fn Tray.reports(self) -> ReportFile? { @report_file }

fn Tray.post_record(edit self, revision: Int, take record: Frozen<Record>) {
  @latest = (revision, record)
}

fn Tray.save_failure(self) -> Text? { @failure }

fn Tray.unsaved(self) -> (Int, Frozen<Record>)? {
  if @latest is some((revision, _)) and revision != @saved_revision { @latest } else { none }
}

fn Tray.post_save(edit self, revision: Int, take failure: Text?) {
  if failure is none { @saved_revision = revision }
  @failure = failure
}

pub fn load_roster(folder: Folder, on_record: [Text] = []) -> Roster {
  roster.parse(folder.read_text("roster.txt"), on_record) catch e {
    fail Failure { message: "can't use roster.txt: {e}" }
  }
}

// A damaged record is an error and not a fresh start, which would show that nobody is inside.
pub fn load_record(folder: Folder) -> Record {
  {
    saved = folder.read("record.json") catch io.Error { reason: :missing, .. } {
      return Record.new()
    }

    json.decode_saved<Record>(saved)
  } catch e {
    fail Failure { message: "can't use record.json: {e}" }
  }
}

pub fn save_record(folder: Folder, record: Record) {
  text = json.encode(record)
  use_disk(() => folder.save("record.json", text))
}

// Two boards would each overwrite the other's record of who is inside.
pub fn lock(folder: Folder) -> io.Lock {
  folder.lock() catch e {
    if e.reason is :busy {
      fail Failure { message: "another board is open on that folder" }
    }

    fail Failure { message: "can't lock the folder: {e}" }
  }
}

pub fn read_reports(folder: Folder) -> ReportFile {
  bytes = use_disk(() => folder.read("reports.txt")) catch e { return :unreadable(e.reason) }
  :contents(Frozen.of(bytes.utf8_lossy()))
}

// The file is read whole each time, since it may have been edited or replaced.
pub fn watch_reports(folder: Folder) {
  loop {
    Mail.post_reports(read_reports(folder))
    if tasks.sleep(read_interval) is not :woke { return }
  }
}

// The drill won't wait for a full disk, so a save that fails is shown and tried again.
pub fn keep_saving(folder: Folder) {
  while tasks.sleep(save_interval) is :woke {
    (revision, record) = Mail.unsaved() else continue
    var failure: Text? = none
    save_record(folder, record.value) catch e { failure = e.reason }
    Mail.post_save(revision, failure)
  }
}

pub data DiskFailure { reason: Text }

fn use_disk<R: Owned>(work: concurrent fn() -> R fails io.Error) -> R {
  tasks.limit_waits(disk_time_limit, () => cores.without_blocking(work)) catch e {
    fail match e {
      io.Error(failure) => DiskFailure { reason: "{failure.unquoted()}" }
      cores.Interrupted(_) => DiskFailure { reason: "the disk takes too long" }
    }
  }
}
