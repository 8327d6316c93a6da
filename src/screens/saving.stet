// The only ways in which a screen changes what has been stated. Each takes effect only once it's
// saved, so nothing that's on the screen can be lost.
import /src/app { App }
import /src/statements { Change, Statements }
import /src/storage { Files, Trouble }

// Returns whether the change took effect.
pub fn state(edit app: App, change: Change, files: Files) -> Bool {
  reversal = save(change, app.statements, files) catch e {
    app.notice = "Can't save that: {e.message}"
    return false
  }

  app.state(change, reversal)
  true
}

pub fn undo(edit app: App, files: Files) {
  // It's done exactly when its save succeeds, unless there's nothing to save.
  claim if (old app.history).last() is some(next)
      and (next.reversal is none or Files.save returned _) {
    identical(app.history + [next], old app.history)
      and if next.shown is some(shown) { identical(app.statements, shown.value) }
  } else {
    identical(app.history, old app.history)
      and identical(app.statements, old app.statements)
      and app.ranking == old app.ranking
  }

  latest = app.history.last() else {
    app.notice = "Nothing to undo."
    return
  }

  subject = "the change to the {kind_of(latest.change)} of {latest.change.quality().name}"
  if latest.reversal is some(reversal) {
    _ = save(reversal, app.statements, files) catch e {
      app.notice = "Can't undo {subject}: {e.message}"
      return
    }

    app.notice = "Undid {subject}."
  } else {
    app.notice = "Undid {subject}, but the file already had it, and keeps it."
  }

  app.undo(latest.reversal)
}

// The file is checked as it's saved, but may no longer have all that this window shows.
fn save(change: Change, shown: Statements, files: Files) -> Change? {
  if shown.objection_to(change) is some(message) { fail Trouble { message } }
  files.save(change)
}

table kind_of(change: Change) -> Str {
  :stance(_, _)    => "stance"
  :order(_)        => "order"
  :blanks(_, _)    => "blanks"
  :inclusion(_, _) => "inclusions"
}
