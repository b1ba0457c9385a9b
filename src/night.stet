// Creates and opens a night. Its folder is all that its listeners share.
//
//     plan.json              the map, the settings and what carries over from earlier nights
//     listeners/NAME.lock    locked while that listener runs, as is a byte of plan.json (see duty.stet)
//     listeners/NAME.free    its card, which says whether it's free (see cards.stet)
//     pipes/NAME/            a pipe's invitations and sessions (see pipe_folder.stet)
import error
import file_trees
import io
import json
import ./night_folder { NightFolder, Replaced }
import ./pipe_folder { PipeFolder }
import ./plan { Plan }
import ./town { Pipe }

pub type Night { pub readonly folder: NightFolder, pub readonly plan: Plan }
  claim @plan.is_intact()  // So no command works from a damaged plan.

pub data NotEmpty { folder: Text }

NotEmpty is Shown {
  fn text(self) -> LogLine {
    "{@folder} isn't empty, and each night needs a folder of its own"
  }
}

pub data ImpossibleFigure { name: Text }

ImpossibleFigure is Shown {
  fn text(self) -> LogLine {
    "{@name} is damaged: it has a strength outside 0 to 100, or a pipe last heard before night 1"
  }
}

// The folder has to be empty, or an earlier night's recordings would count toward this one.
pub fn create(folder: Path, plan: Plan) {
  proved require plan.is_intact()

  io.make_folders(folder)
  if not io.list_names(folder).all(name => file_trees.is_unfinished(name)) {
    fail NotEmpty { folder: folder.display() }
  }

  path = night_folder.plan_path(folder)
  io.save_new(path, json.encode(plan)) catch io.Error { reason: :exists, .. } {
    fail NotEmpty { folder: folder.display() }
  }
}

pub fn open_to_read(folder: Path) -> Night { load(night_folder.open_to_read(folder)) }

// `run` tells each listener which night it was started for, since the path may lead to another by
// the time that the listener opens it.
pub const id_variable = "PAIRS_NIGHT_ID"

pub fn open_to_listen(folder: Path) -> Night {
  tonight = load(night_folder.open_to_edit(folder))
  if Env.get(id_variable) is some(id) and id != tonight.folder.id {
    fail Replaced { folder: folder.display() }
  }

  tonight
}

fn load(take folder: NightFolder) -> Night {
  contents = folder.plan_file.read_all()
  path = night_folder.plan_path(folder.path)
  plan = json.decode_saved<Plan>(contents) catch e {
    fail error.other("{path.display()} is damaged: {e}")
  }

  if not plan.is_intact() { fail ImpossibleFigure { name: path.display() } }

  Night { folder, plan }
}

pub fn Night.folder_of(self, pipe: Pipe) -> PipeFolder {
  from self

  PipeFolder.new(@folder, pipe, @plan.past_of(pipe.name))
}

pub fn Night.listeners_folder(self) -> io.Folder { @folder.enter("listeners") }
