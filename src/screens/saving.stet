// The only ways in which a screen changes what has been stated. Each takes effect only once it's
// saved, so nothing that's on the screen can be lost.
import /src/app { App, Undo }
import /src/statements { Change, Statements }
import /src/storage { ChangedElsewhere, Files, Trouble }

pub type Outcome = saved | refused | changed_elsewhere

pub fn state(edit app: App, change: Change, files: Files) -> Outcome {
  // An order may replace only the one that the window shows.
  claim before Files.save(_, saved, expected) {
    if saved is :order(column, _) {
      expected == Change.order(column, (old app.statements).order_of(column))
    }
  }

  claim if not Files.save returned _ {
    app.ranking == old app.ranking and identical(app.history, old app.history)
  }

  reversal = save_statement(change, app.statements, files) catch e {
    match e {
      Trouble(trouble) => {
        app.notice = "Can't save that: {trouble.message}"
        return :refused
      }
      ChangedElsewhere(_) => {
        name = change.quality().name
        app.notice = "Not saved: the order of {name} was changed elsewhere. Press r to reload."
        return :changed_elsewhere
      }
    }
  }

  app.state(change, reversal)
  :saved
}

// The file is checked for a circle as it's saved, but may no longer have all that this window
// shows.
fn save_statement(change: Change, shown: Statements, files: Files) -> Change? {
  if shown.objection_to(change) is some(message) { fail Trouble { message } }
  :order(column, _) = change else return files.save(change)
  files.save(change, expected: :order(column, shown.order_of(column)))
}

pub fn undo(edit app: App, files: Files) {
  // It may replace only what its statement left in the file.
  claim before Files.save(_, _, expected) {
    (old app.history).last() is some(next) and expected == next.change
  }

  // It's done exactly when its save succeeds. Otherwise it's refused or skipped.
  claim if (old app.history).last() is some(next) and Files.save returned _ {
    identical(app.history + [next], old app.history)
      and if next.shown is :all(shown) { identical(app.statements, shown.value) }
  } else {
    identical(app.statements, old app.statements)
      and app.ranking == old app.ranking
      and if save_undo failed ChangedElsewhere(_) {
        app.history.size == (old app.history).size - 1
      } else {
        identical(app.history, old app.history)
      }
  }

  latest = app.history.last() else {
    app.notice = "Nothing to undo."
    return
  }

  (kind, name) = (kind_of(latest.change), latest.change.quality().name)
  subject = "the change to the {kind} of {name}"
  save_undo(latest, app.statements, files) catch e {
    match e {
      Trouble(trouble) => app.notice = "Can't undo {subject}: {trouble.message}"
      ChangedElsewhere(_) => {
        app.notice = "{name} was changed elsewhere, so u skipped the change to its {kind}."
        app.skip_undo()
      }
    }

    return
  }

  app.notice = if latest.reversal is none {
    "Undid {subject}, but the file already had it, and keeps it."
  } else {
    "Undid {subject}."
  }

  app.undo(latest.to_save())
}

fn save_undo(latest: Undo, shown: Statements, files: Files) {
  if latest.shown is :one(some(change)) and shown.objection_to(change) is some(message) {
    // An undo that's skipped makes no circle.
    if files.contradict(latest.change) { fail ChangedElsewhere {} }
    fail Trouble { message }
  }

  files.save(latest.to_save(), expected: latest.change)
}

table kind_of(change: Change) -> Str {
  :stance(_, _)    => "stance"
  :order(_, _)     => "order"
  :blanks(_, _)    => "blanks"
  :inclusion(_, _) => "inclusions"
}
