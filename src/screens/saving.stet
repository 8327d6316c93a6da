// The only ways in which a screen changes what has been stated. Each takes effect only once it's
// saved, so nothing that's on the screen can be lost.
import /src/app { App }
import /src/statements { Change, Statements }
import /src/storage { ChangedElsewhere, Files, Trouble }

pub type Outcome = saved | refused | changed_elsewhere

// An order replaces only the one that the window shows.
pub fn state(edit app: App, change: Change, files: Files) -> Outcome {
  quality = change.quality()
  expected: Change? = if change is :order(_, _) {
    :order(quality, app.statements.order_of(quality))
  } else {
    none
  }

  reversal = save(change, expected, app.statements, files) catch e {
    match e {
      Trouble(trouble) => {
        app.notice = "Can't save that: {trouble.message}"
        return :refused
      }
      ChangedElsewhere(_) => {
        app.notice =
          "Not saved: the order of {quality.name} was changed elsewhere. Press r to reload."
        return :changed_elsewhere
      }
    }
  }

  app.state(change, reversal)
  :saved
}

pub fn undo(edit app: App, files: Files) {
  // It's done exactly when its save succeeds, unless there's nothing to save.
  claim if (old app.history).last() is some(next)
      and (next.reversal is none or Files.save returned _) {
    identical(app.history + [next], old app.history)
      and if next.shown is some(shown) { identical(app.statements, shown.value) }
  } else {
    identical(app.history, old app.history)
      and identical(app.statements, old app.statements)
      and app.ranking == old app.ranking
  }

  latest = app.history.last() else {
    app.notice = "Nothing to undo."
    return
  }

  subject = "the change to the {kind_of(latest.change)} of {latest.change.quality().name}"
  if latest.reversal is some(reversal) {
    expected = if reversal is :order(_, _) { some(latest.change) } else { none }
    _ = save(reversal, expected, app.statements, files) catch e {
      app.notice = match e {
        Trouble(trouble) => "Can't undo {subject}: {trouble.message}"
        ChangedElsewhere(_) => "Can't undo {subject}: it was changed elsewhere."
      }

      return
    }

    app.notice = "Undid {subject}."
  } else {
    app.notice = "Undid {subject}, but the file already had it, and keeps it."
  }

  app.undo(latest.reversal)
}

// The file is checked as it's saved, but may no longer have all that this window shows.
fn save(change: Change, expected: Change?, shown: Statements, files: Files) -> Change? {
  if shown.objection_to(change) is some(message) { fail Trouble { message } }
  files.save(change, expected)
}

table kind_of(change: Change) -> Str {
  :stance(_, _)    => "stance"
  :order(_, _)     => "order"
  :blanks(_, _)    => "blanks"
  :inclusion(_, _) => "inclusions"
}
