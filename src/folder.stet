// Loads the county from the files in its folder: the lists, the old exports and the exceptions.
import ./county { County, Loaded }
import ./export_count
import ./lists { ListedBranches }
import ./plan_file
import ./records
import ./replay
import ./sheet { BadRow, Problem }
import ./sources { Sources }
import ./transfers

pub fn load(folder: Path) -> County {
  var seen = Sources.new(folder) catch e { fail sheet.problem(e) }
  var branches = lists.read_hours(folder, edit seen)
  lists.read_checkouts(folder, edit seen, edit branches)
  lists.read_vans(folder, edit seen, edit branches)

  // The transfers come before the pickups, since they decide which branch has each.
  last_export = export_count.read(folder)
  var sent_books = transfers.read(folder, edit seen, last_export, name => branches.has(name))
  lists.read_pickups(folder, edit seen, edit sent_books, edit branches)

  replay.apply_exports(folder, edit seen, last_export, sent_books, edit branches)
  read_exceptions(folder, edit seen, edit branches)
  branches.retain((_, branch) => not branch.has_left())
  loaded = branches.map((name, branch) => {
    Loaded { name, plan: branch.plan, lists: Frozen.of(branch.lists) }
  })

  County.new(loaded, last_export, seen) catch e { fail Problem { message: e.message() } }
}

fn read_exceptions(folder: Path, edit seen: Sources, edit branches: ListedBranches) {
  proved require records.are_in_order(lists.records_of(branches))

  claim records.are_in_order(lists.records_of(branches))

  has_exported_hours = branches.any((_, branch) => not branch.lists.announced.is_empty())
  plan_file.read(folder, edit seen, has_exported_hours, (name, step) => {
    if step is :layer(layer) and layer.host is some(host) {
      _ = lists.open_branch(branches, host)
      if host == name { fail BadRow { reason: "{name} can't be its own host" } }
    }

    edit branch = lists.open_branch(edit branches, name)
    branch.plan.steps.push(step)
  })
}
