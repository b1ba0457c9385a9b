// The folder of one night, which is all that its listeners share.
//
//     plan.json              the map, the settings and what carries over from earlier nights
//                            (each running listener also locks one byte of it)
//     listeners/NAME.lock    locked while that listener runs, to keep out a second copy of it
//     listeners/NAME.free    its card, which says whether it's free (see card.stet)
//     pipes/NAME/            a pipe's invitations and sessions (see pipe_folder.stet)
import error
import file_trees
import io
import json
import tasks
import ./card { Card }
import ./held_file { HeldFile }
import ./invitations { Invitation }
import ./night_folder { Mark, NightFolder }
import ./pipe_folder { PipeFolder }
import ./plan { Plan }
import ./town { Name, Pipe }

pub type Night { pub readonly folder: NightFolder, pub readonly plan: Plan }
  claim @plan.is_intact()  // So no command works from a damaged plan.

pub data NotEmpty { folder: Text }

NotEmpty is Shown {
  fn text(self) -> LogLine {
    "{@folder} isn't empty, and each night needs a folder of its own"
  }
}

pub data ImpossibleFigure { name: Text }

ImpossibleFigure is Shown {
  fn text(self) -> LogLine {
    "{@name} is damaged: it has a strength outside 0 to 100, or a pipe last heard before night 1"
  }
}

// The folder has to be empty, or an earlier night's recordings would count toward this one.
pub fn create(folder: Path, plan: Plan) {
  proved require plan.is_intact()

  io.make_folders(folder)
  if not io.list_names(folder).all(name => file_trees.is_unfinished(name)) {
    fail NotEmpty { folder: folder.display() }
  }

  path = night_folder.plan_path(folder)
  io.save_new(path, json.encode(plan)) catch io.Error { reason: :exists, .. } {
    fail NotEmpty { folder: folder.display() }
  }
}

pub fn open_to_read(folder: Path) -> Night { load(night_folder.open_to_read(folder)) }

pub fn open_to_edit(folder: Path) -> Night { load(night_folder.open_to_edit(folder)) }

fn load(take folder: NightFolder) -> Night {
  contents = folder.read_plan()
  path = night_folder.plan_path(folder.path)
  plan = json.decode_saved<Plan>(contents) catch e {
    fail error.other("{path.display()} is damaged: {e}")
  }

  if not plan.is_intact() { fail ImpossibleFigure { name: path.display() } }

  Night { folder, plan }
}

pub fn Night.folder_of(self, pipe: Pipe) -> PipeFolder {
  from self

  PipeFolder.new(@folder, pipe, @plan.past_of(pipe.name))
}

pub data AlreadyListening { name: Name }

AlreadyListening is Shown {
  fn text(self) -> LogLine { "another process is already listening as {@name}" }
}

// Either half keeps out a second copy of the listener: the mark if the lock file is removed, and
// the lock file if plan.json is replaced by a copy. The lock file also decides which of two copies
// that start together stays.
pub type Duty { lock_file: io.File, mark: Mark }

pub fn Night.go_on_duty(self, name: Name) -> Duty {
  // Recordings are only durable if pipes/ is, and whoever made it may have died before syncing it.
  @folder.make("pipes")
  @folder.make("listeners", durable: false)
  lock_file = @listeners().open_to_write(lock_name(name), mode: 0o600, durable: false)
  loop {
    lock_file.lock(0s) catch io.Error { reason: :busy, .. } {
      // `is_on_duty` takes the lock for a moment too, so a busy lock needn't mean another copy.
      if @is_on_duty(name) { fail AlreadyListening { name } }
      _ = tasks.sleep(@plan.poll_interval())
      continue
    }

    mark = @folder.mark(name) else fail AlreadyListening { name }
    return Duty { lock_file, mark }
  }
}

// Its card wouldn't tell, since a restarted listener holds none while it sits out.
pub fn Night.is_on_duty(self, name: Name) -> Bool {
  if @folder.is_marked(name) { return true }
  listeners = @listeners() catch io.Error { reason: :missing, .. } { return false }
  held_file.is_held(listeners, lock_name(name))
}

pub fn Night.post_card(self, name: Name, card: Card = :free) -> HeldFile {
  held_file.post(@listeners(), card_name(name), json.encode(card))
}

// A card stays after its listener has gone, though nobody holds it then.
pub fn Night.has_card(self, name: Name) -> Bool { @listeners().exists(card_name(name)) }

// Neighbors can't see a listener whose card is gone. It doesn't post another, which could get in
// the way of whoever is deleting the night.
pub fn Night.check_card(self, name: Name, card_file: HeldFile) {
  listeners = @listeners()
  if not card_file.is_at(listeners, card_name(name)) {
    fail error.other(
      "{listeners.name_of(card_name(name))} was deleted or replaced, so {name} stops"
    )
  }
}

// Returns none if the listener can't be counted on for a session that starts a notice from now.
pub fn Night.read_card(self, name: Name, starts: Moment) -> Card? {
  message = try held_file.read(@listeners(), card_name(name))
  card = json.decode<Card>(message) catch _ { return none }
  if card.is_current(starts, @plan) { card } else { none }
}

pub fn Night.is_free_for(self, name: Name, invitation: Invitation) -> Bool {
  starts = invitation.session.starts
  @read_card(name, starts) is some(card) and card.is_free_for(invitation.row, starts, @plan)
}

fn Night.listeners(self) -> io.Folder { @folder.enter("listeners") }

fn lock_name(name: Name) -> Text { "{name}.lock" }

fn card_name(name: Name) -> Text { "{name}.free" }
