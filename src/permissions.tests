// Runs a supervisor's commands with other umasks and as root, as `sudo baskets recover` may.
import file_details
import io
import server/scenarios { main_host, run_command }
import ./mishaps { distinct_kill_points, kill_before, most_file_operations, recover_all, stop }
import ./shop { ask, baskets, start_till, till, with_shop }

with scenarios

data Access { user: Int, group: Int, mode: Int }

const tills = Access { user: 1000, group: 100, mode: 0o664 }
const supervisor = Access { user: 0, group: 0, mode: 0o600 }

// Programs that start from now on make files with this owner, group and mode.
fn run_as(who: Access) {
  main_host().edit_disk(disk => {
    (disk.user, disk.group, disk.default_umask) = (who.user, who.group, 0o666 - who.mode)
  })
}

fn access_to(path: Path) -> Access {
  found = main_host().run_function(() => file_details.metadata(path, follow: false))
    else panic("the file is there")
  Access { user: found.user, group: found.group, mode: found.mode }
}

test "a till may still write to a basket that root has recovered" {
  with_shop(() => {
    run_as(tills)
    process = start_till("1")
    for line in ["new", "30"] { expect ask(process, line).starts_with("ok") }
    stop(process)
    expect access_to("shop/baskets/1-1.open.1") == tills

    run_as(supervisor)
    expect baskets("recover 1-1").exit_code == 0
    expect access_to("shop/baskets/1-1.parked") == tills
  })
}

// Kills a till at that point of a request. Only a join has anything parked before it.
fn kill_during(line: Str, operation: Int) -> Bool {
  run_as(tills)
  if line.starts_with("join") { _ = till("2", "new, 10") }
  process = start_till("1")
  for earlier in ["new", "2*30"] { expect ask(process, earlier).starts_with("ok") }
  kill_before(operation, process, line)
}

test "whatever root recovers, it leaves nothing in the folder that the tills can't use" {
  line = each("park", "join 2-1", "split 30", "close")
  points = distinct_kill_points("{line} for root", point => kill_during(line, point))
  operation = each(points + [most_file_operations])
  with_shop(() => {
    _ = kill_during(line, operation)
    run_as(supervisor)
    recover_all()

    for folder in main_host().run_function(() => io.list_names("shop")) {
      if folder == "prices.csv" { continue }
      expect access_to("shop/{folder}") == Access { ..tills, mode: 0o775 }
      for name in main_host().run_function(() => io.list_names("shop/{folder}")) {
        // The hidden files are saves that the kill cut off.
        if not name.starts_with(".") { expect access_to("shop/{folder}/{name}") == tills }
      }
    }
  })
}

fn set_umask(mask: Int) {
  main_host().edit_disk(disk => { disk.default_umask = mask })
}

test "the first prices leaves a store that the group can use" {
  (mask, folder_mode, file_mode) = each((0o022, 0o775, 0o664), (0o077, 0o770, 0o660))
  with_shop(() => {
    set_umask(mask)
    expect run_command("--store branch prices list.csv").exit_code == 0
    expect access_to("branch").mode == folder_mode
    expect access_to("branch/prices.csv").mode == file_mode
  })
}
