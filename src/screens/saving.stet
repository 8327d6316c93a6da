// The one way in which a screen changes what has been stated.
import /src/app { App }
import /src/statements { Change }
import /src/storage { Files }

// A change takes effect only once it's saved, so nothing that's on the screen can be lost. Returns
// whether it did.
pub fn state(edit app: App, change: Change, files: Files) -> Bool {
  // The file is checked as it's saved, but may no longer have all that this window shows.
  if app.statements.objection_to(change) is some(reason) {
    app.notice = "Can't save that: {reason}"
    return false
  }

  files.save(change) catch e {
    app.notice = "Can't save that: {e.message}"
    return false
  }

  app.state(change)
  true
}
