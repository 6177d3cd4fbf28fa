// When the draft counts as saved. This is where the App hears of what's on the disk.
import ./app { App }
import ./storage { Storage }
import ./wording

pub fn save(edit app: App, edit folder: Storage) {
  claim before App.mark_saved(marked, _) {
    last Storage.save(_, written) returned _ and identical(written, marked.draft.value)
  }

  folder.save(app.draft.value) catch e {
    return app.mark_not_saved(wording.not_saved("{e.reason}"))
  }

  app.mark_saved(wording.saved(app.spots.value, folder.latest?.rescue))
}

// A saved draft that has been lost counts as unsaved. Every way of leaving goes by this.
pub fn look_for_saved_draft(edit app: App, folder: Storage) {
  if folder.has_lost_draft() { app.mark_lost(wording.draft_lost) }
}

// She wasn't asked, and a closed window shouldn't cost her the day's decisions.
pub fn save_if_at_risk(edit app: App, edit folder: Storage) {
  if app.saving is not :changed { look_for_saved_draft(edit app, folder) }
  if app.saving is :changed { folder.save(app.draft.value) }
}
