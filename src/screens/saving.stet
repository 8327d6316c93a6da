// The one way in which a screen changes what has been stated.
import /src/app { App }
import /src/statements { Change }
import /src/storage { Files }

// A change takes effect only once it's saved, so nothing that's on the screen can be lost. Returns
// whether it did.
pub fn state(edit app: App, change: Change, files: Files) -> Bool {
  files.save(change) catch e {
    app.notice = "Can't save that: {e.message}"
    return false
  }

  app.state(change)
  true
}
