// Saves the supervisor's exceptions and exports her changes, and tells her how that went.
import io
import ./app { App, Notice }
import ./county { Scope }
import ./export_count
import ./exports { Outcome }
import ./plan_file
import ./sources { File, Outdated, Sources }

// Saves any edits that exceptions.csv lacks.
pub fn save_exceptions(folder: Path, edit state: App) {
  if state.saving is :saved { return }
  plan_file.save(folder, edit state.sources, state.branches) catch e {
    state.record_save(match e {
      Outdated(file) => "{file.message()}, so start the program again"
      io.Error(error) => "{error.unquoted()}"
    })

    return
  }

  state.record_save(none)
}

// Exports just the cursor's branch, or else says why not.
pub fn export_branch(folder: Path, edit state: App) {
  if state.branch_export_problem() is some(reason) {
    state.notice = :warning(reason)
  } else {
    export(folder, edit state, :only(state.cursor.row))
  }
}

// Exports the pending changes, or else says why not.
pub fn export(folder: Path, edit state: App, scope: Scope = :all) {
  claim before exports.write(_, _, _) { check_sources returned _ }

  check_sources(folder, state.sources) catch e {
    state.notice = :warning(match e {
      Outdated(file) =>
        "Can't export: {file.message()}.\nNothing was exported. Start the program again."
      io.Error(error) => "Can't export: {error.unquoted()}.\nNothing was exported."
    })

    return
  }

  // Otherwise the next run would have the new dates without the closures behind them.
  save_exceptions(folder, edit state)
  if state.saving is :saved {
    write_export(folder, edit state, scope)
  } else {
    state.notice = :warning("Nothing can be exported until the exceptions are saved.")
  }
}

// Fails unless the folder, its lists, exceptions and exports are just as the program left them.
fn check_sources(folder: Path, seen: Sources) {
  seen.check_folder(folder)
  seen.check_files(folder, exports.numbers(folder).map(exports.file))
}

fn write_export(folder: Path, edit state: App, scope: Scope) {
  (file, text) = (exports.file(state.last_export + 1), exports.encode(state.branches, scope))
  outcome = exports.write(folder, file, text)
  if outcome is :written | :written_despite(_) {
    state.sources.record_write(file, text)
    state.record_export(scope)
  }

  state.notice = notice_of(outcome, file)

  // The count mustn't get ahead of an export that the disk may not keep.
  if outcome is :written { save_count(folder, edit state) }
}

fn notice_of(outcome: Outcome, file: File) -> Notice {
  match outcome {
    :written => :done("Exported to {file}")
    :written_despite(error) =>
      :warning("Exported to {file}, but the disk may not keep it: {error.unquoted()}.")
    :not_written(error) => :warning("Can't export: {error.unquoted()}.")
    :unknown(error) => {
      advice = "Start the program again, which reads {file.name} if it's there"
      :warning("Can't export: {error.unquoted()}. {advice}.")
    }
  }
}

// Brings the count of exports up to date, or leaves a warning.
pub fn save_count(folder: Path, edit state: App) {
  export_count.save(folder, state.last_export) catch e {
    file = exports.file(state.last_export)
    state.notice = :warning("Exported to {file}, but can't count it: {e.unquoted()}.")
  }
}
