// The only ways in which a screen changes what has been stated. Each takes effect only once it's
// saved, so nothing that's on the screen can be lost.
import /src/app { App }
import /src/cards { Quality }
import /src/history { Undo }
import /src/statements { Change, Statements }
import /src/storage { ChangedElsewhere, Files, Request, Trouble }

pub type Outcome = saved | refused | changed_elsewhere | nothing_to_save

// A stance, a zero or an inclusion replaces whatever the file says on its subject.
pub fn state(edit app: App, change: Change, files: Files) -> Outcome {
  proved require change is not :order(_, _)
  claim if not Files.save returned _ {
    app.ranking == old app.ranking and identical(app.history, old app.history)
  }

  submit(edit app, :put(change), files)
}

// An order is arranged from the one that the window shows, so it's refused if the file has another.
// With no words, it's taken back.
pub fn state_order(edit app: App, column: Quality, words: List<Text>, files: Files) -> Outcome {
  claim before Files.save(_, request) {
    request is :replace(expected, _) | :confirm(expected)
      and expected == Change.order(column, (old app.statements).order_of(column))
  }

  claim if not Files.save returned _ {
    app.ranking == old app.ranking and identical(app.history, old app.history)
  }

  order = Change.order(column, words)
  shown = app.statements.on_subject_of(order)
  if order != shown { return submit(edit app, :replace(shown, order), files) }

  // The window has no order to take back, so only one that turns up in the file is worth a message.
  if words.is_empty() and files.peek(:confirm(order)) is :as_expected | :unreadable {
    return :nothing_to_save
  }

  submit(edit app, :confirm(order), files)
}

fn submit(edit app: App, request: Request, files: Files) -> Outcome {
  change = request.change()

  // The file is checked for a circle as it's saved, but may no longer have all that the window has.
  if app.statements.objection_to(change) is some(circle) { return refuse(edit app, circle) }

  effect = files.save(request) catch e {
    match e {
      Trouble(trouble) => return refuse(edit app, trouble.message)
      ChangedElsewhere(_) => {
        app.notice = "Not saved: {subject_of(change)} was changed elsewhere. Press r to reload."
        return :changed_elsewhere
      }
    }
  }

  app.state(change, effect)
  :saved
}

fn refuse(edit app: App, reason: Str) -> Outcome {
  app.notice = "Can't save that: {reason}"
  :refused
}

pub fn undo(edit app: App, files: Files) {
  // It may replace only what its statement left in the file.
  claim before Files.save(_, request) {
    (old app.history).undos.last() is some(next)
      and request is :replace(expected, _) | :confirm(expected)
      and expected == next.change
  }

  // It's done exactly when its save succeeds. Otherwise it's refused or skipped.
  claim if (old app.history).undos.last() is some(next) and Files.save returned _ {
    identical(app.history.undos + [next], old app.history.undos)
      and if next.since is :nothing { identical(app.statements, next.window_before.value) }
  } else {
    identical(app.statements, old app.statements)
      and app.ranking == old app.ranking
      and if save_undo failed ChangedElsewhere(_) {
        app.history.undos.size == (old app.history).undos.size - 1
      } else {
        identical(app.history, old app.history)
      }
  }

  latest = app.history.undos.last() else {
    app.notice = "Nothing to undo."
    return
  }

  change = latest.change
  subject = "the change to {subject_of(change)}"
  save_undo(latest, app.statements, files) catch e {
    match e {
      Trouble(trouble) => app.notice = "Can't undo {subject}: {trouble.message}"
      ChangedElsewhere(_) => {
        name = change.quality().name
        app.notice =
          "{name} was changed elsewhere, so u skipped the change to its {kind_of(change)}."
        app.skip_undo()
      }
    }

    return
  }

  app.notice = match latest.effect_on_file {
    :replaced(_) => "Undid {subject}."
    :already_there => "Undid {subject}, but the file already had it, and keeps it."
  }

  app.undo(latest.for_file())
}

fn save_undo(latest: Undo, window: Statements, files: Files) {
  // Putting all of the statements back makes no circle, since they had none.
  if latest.for_window() is :one(change) and window.objection_to(change) is some(circle) {
    match files.peek(latest.for_file()) {
      // An undo that's skipped makes no circle.
      :changed_elsewhere => fail ChangedElsewhere {}
      :as_expected | :unreadable => fail Trouble { message: circle }
    }
  }

  files.save(latest.for_file())
}

fn subject_of(change: Change) -> Text { "the {kind_of(change)} of {change.quality().name}" }

table kind_of(change: Change) -> Str {
  :stance(_, _)    => "stance"
  :order(_, _)     => "order"
  :blanks(_, _)    => "blanks"
  :inclusion(_, _) => "inclusions"
}
