// The files in a drill's folder. While the board is up, tasks of their own use the disk, so that a
// slow one can't stop the countdowns.
import cores
import io
import tasks
import ./roster { Roster }

const poll_interval = 500ms
const read_time_limit = 5s

pub type Failure { pub message: LogLine }

pub type ReportFile = contents(Frozen<Text>) | unreadable(Text)

// What those tasks and the screen pass to each other.
pub shared port Mail = Tray { post_reports, reports }

pub type Tray { report_file: ReportFile? = none }

pub fn Tray.new() -> Tray { Tray {} }
fn Tray.post_reports(edit self, take file: ReportFile) { @report_file = file }
fn Tray.reports(self) -> ReportFile? { @report_file }

pub fn load_roster(folder: Path) -> Roster {
  roster.parse(io.read_text("{folder}/roster.txt")) catch e {
    fail Failure { message: "can't use roster.txt: {e}" }
  }
}

pub fn read_reports(folder: Path) -> ReportFile {
  path: Path = "{folder}/reports.txt"
  bytes = tasks.limit_waits(
    read_time_limit,
    () => cores.without_blocking(() => io.read(path)),
  ) catch e {
    return match e {
      io.Error(failure) => :unreadable("{failure.unquoted()}")
      cores.Interrupted(_) => :unreadable("reading reports.txt takes too long")
    }
  }

  :contents(Frozen.of(bytes.utf8_lossy()))
}

// The file is read whole each time, since it may have been edited or replaced.
pub fn watch_reports(folder: Path) {
  loop {
    Mail.post_reports(read_reports(folder))
    if tasks.sleep(poll_interval) is not :woke { return }
  }
}
