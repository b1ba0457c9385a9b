// A night's folder, held open, since its path may lead to another night by the time it's next used.
//
// That isn't enough if the folder is emptied and another night is planned in it. So a night is also
// known by its plan's file, which is held open too, so that no other file can get its inode.
import file_details
import io

const plan_name = "plan.json"

pub type NightFolder {
  pub readonly path: Path,  // Where it was when it was opened.
  pub readonly id: Text,    // No other night has this one, for as long as this is open.
  pub readonly plan_file: io.File,
  top: io.Folder,
  plan_stat: io.Stat,
}

pub data Replaced { folder: Text }

Replaced is Shown {
  fn text(self) -> LogLine {
    "the night in {@folder} was deleted or replaced while it was in use"
  }
}

pub fn open_to_read(path: Path) -> NightFolder {
  hold(path, io.Folder.open_to_read(path) catch e { fail io.error(plan_path(path), e.reason) })
}

pub fn open_to_edit(path: Path) -> NightFolder {
  hold(path, io.Folder.open_to_edit(path) catch e { fail io.error(plan_path(path), e.reason) })
}

pub fn plan_path(folder: Path) -> Path { "{folder}/{plan_name}" }

fn hold(path: Path, take top: io.Folder) -> NightFolder {
  plan_file = top.open(plan_name)
  plan_stat = plan_file.stat()
  folder_stat = file_details.metadata_of(top)
  id = "{plan_stat.device}:{folder_stat.inode}:{plan_stat.inode}"
  NightFolder { path, id, plan_file, top, plan_stat }
}

// Opens this night's plan once more, for a lock that has to end before the folder is closed.
pub fn NightFolder.reopen_plan(self) -> io.File {
  file = @top.open(plan_name)
  @confirm()
  file
}

// Opens one of this night's subfolders. Nothing that's done in it can reach a later night, however
// long it takes, since a night is only planned in an empty folder.
pub fn NightFolder.enter(self, name: Str) -> io.Folder {
  // If the plan is still there afterward, then the subfolder was opened in this night.
  claim if succeeds {
    after io.Folder.subfolder returned _ {
      last io.Folder.stat(_, "plan.json") returned found and found == @plan_stat
    }
  }

  subfolder = @top.subfolder(name) catch e {
    @confirm()
    fail e
  }

  @confirm()
  subfolder
}

pub fn NightFolder.make(self, name: Str, durable: Bool = true) {
  @confirm()
  @top.make_folders(name, durable: durable)
}

fn NightFolder.confirm(self) {
  if @top.stat(plan_name) != @plan_stat { fail Replaced { folder: @path.display() } }
}
