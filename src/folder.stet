// A drill's folder. It's held open, since its name may be given to another drill's while the board
// is up. Every read and save goes through that handle, and so follows the folder if it's moved.
import file_details
import io

pub type Folder { opened: io.Folder, path: Path }

pub fn Folder.open_to_read(path: Path) -> Folder {
  Folder { opened: io.Folder.open_to_read(path), path }
}

pub fn Folder.open_to_edit(path: Path) -> Folder {
  Folder { opened: io.Folder.open_to_edit(path), path }
}

pub fn Folder.lock(self) -> io.Lock { @opened.lock(0s) }

pub fn Folder.read(self, name: Str) -> List<u8> { @opened.read(@follow_link(name)) }

pub fn Folder.read_text(self, name: Str) -> Text { @opened.read_text(@follow_link(name)) }

pub fn Folder.save(self, name: Str, contents: [u8]) { @opened.save(@follow_link(name), contents) }

// A file may be a link to another in the folder, and a handle follows no links. Finding where one
// leads takes the folder's path, so that fails once the folder has moved.
fn Folder.follow_link(self, name: Str) -> Text {
  if @opened.stat(name)?.kind != :link { return name }
  is_in_place =
    io.stat(@path) is some(named) and @opened.stat() is some(own) and named.is_same_file(own)
  if not is_in_place { fail @opened.error(name, :link) }
  file_details.resolve_inside_text(@path, name, :follow) catch io.Error { reason: :missing, .. } {
    // The first save makes the file that it leads to.
    file_details.link_target_in(@opened, name).utf8_lossy()
  }
}
