// The folder of one night, which is all that its listeners share.
//
//     plan.json      the map and the settings
//     pipes/NAME/    a pipe's sessions (see pipe_folder.stet)
import error
import file_trees
import io
import json
import ./pipe_folder { PipeFolder }
import ./plan { Plan }
import ./town { Pipe }

pub type Night { folder: Path, pub readonly plan: Plan }

pub data NotEmpty { folder: Text }

NotEmpty is Shown {
  fn text(self) -> LogLine {
    "{@folder} isn't empty, and each night needs a folder of its own"
  }
}

// The folder has to be empty, or an earlier night's recordings would count toward this one.
pub fn create(folder: Path, plan: Plan) {
  io.make_folders(folder)
  if not io.list_names(folder).all(name => file_trees.is_unfinished(name)) {
    fail NotEmpty { folder: folder.display() }
  }

  io.save_new("{folder}/plan.json", json.encode(plan)) catch io.Error { reason: :exists, .. } {
    fail NotEmpty { folder: folder.display() }
  }
}

pub fn open(folder: Path) -> Night {
  path: Path = "{folder}/plan.json"
  contents = io.read(path)
  plan = json.decode_saved<Plan>(contents) catch e {
    fail error.other("{path.display()} is damaged: {e}")
  }

  Night { folder, plan }
}

pub fn Night.folder_of(self, pipe: Pipe) -> PipeFolder {
  PipeFolder.new("{@folder}/pipes/{pipe.name}", pipe)
}
