// One run's loading and saving: which drafts are its own, and where its latest one is.
import file_details
import io
import ./draft { Draft }
import ./draft_json { digest }
import ./inspection { Obstacle }
import ./saved_files { Files, changes_file, draft_file, tables_of_every_draft }
import ./sounding { Sounding }

pub type Storage {
  pub readonly folder: Path,
  survey_sha256: Text,
  // The digest of the draft.json that this run opened or last wrote in the folder, and of any that
  // a failed save may have put there since.
  own_drafts: List<Text> = [],
  // The one that it last saved, or else opened.
  pub readonly latest: SavedDraft? = none,
}

// Where a draft.json is, and what it holds. Unless it was rescued, that's the draft's own folder.
pub data SavedDraft { folder: Path, digest: Text, rescue: Rescue? = none }

// A save that went to a new folder of this name, inside the draft's own.
pub data Rescue { name: Text, cause: Obstacle }

pub fn Storage.new(take folder: Path, take survey_sha256: Text) -> Storage {
  Storage { folder, survey_sha256 }
}

// Returns none if nothing has been saved here.
pub fn Storage.load(edit self, soundings: [Sounding]) -> Draft? {
  contents = io.read("{@folder}/{draft_file}") catch io.Error { reason: :missing, .. } {
    inspection.check_has_no_table(@folder)
    return none
  }

  opened = draft_json.decode(contents, soundings, @survey_sha256)
  @set_own_draft(digest(contents))
  opened
}

// The same, for a run that will save here. A link can make a draft look missing or damaged, so
// that's said first.
pub fn Storage.load_to_edit(edit self, soundings: [Sounding]) -> Draft? {
  inspection.check_for_links(@folder, tables_of_every_draft)
  @load(soundings)
}

// Saves in the folder, or in a new one inside it if a link or another draft has taken this one's
// place. The lock doesn't prevent another draft, since it goes with a folder that's renamed.
pub fn Storage.save(edit self, current: Draft) {
  text = draft_json.encode(current, @survey_sha256)
  written = digest(text)
  files = Files.new(current, text)
  occupant = inspection.occupant(@folder, current, @own_drafts)
  if occupant is :obstacle(cause) {
    (name, folder) = @make_rescue_folder()
    files.stage(folder)
    files.replace(folder)
    @latest = SavedDraft { folder, digest: written, rescue: Rescue { name, cause } }
    return
  }

  if occupant is :no_draft { io.make_folders(@folder) }
  files.stage(@folder)
  if inspection.has_stray_changes(@folder, current) { io.remove("{@folder}/{changes_file}") }

  // A failure from here on may leave either draft.json.
  @own_drafts.push(written)
  files.replace(@folder)
  @set_own_draft(written)
}

// Records that the folder has the draft.json with this digest.
fn Storage.set_own_draft(edit self, found: Str) {
  @own_drafts = [found]
  @latest = SavedDraft { folder: @folder, digest: found }
}

// Returns its name and its path.
fn Storage.make_rescue_folder(self) -> (Text, Path) {
  var number = 0
  loop {
    number += 1
    name = "rescued-{number}"
    path: Path = "{@folder}/{name}"
    file_details.make_folder(path, 0o777) catch io.Error { reason: :exists, .. } { continue }
    return (name, path)
  }
}

// Returns true if this run has saved or opened a draft.json, and can't find the latest as it was.
pub fn Storage.has_lost_draft(self) -> Bool {
  @latest is some(saved) and not inspection.has_draft_with_digest(saved.folder, saved.digest)
}
