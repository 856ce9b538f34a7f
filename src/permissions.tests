// Runs a supervisor's commands with other umasks and as root, as `sudo baskets recover` may.
import file_details
import io
import server/scenarios { main_host, run_command }
import ./mishaps { distinct_kill_points, kill_before, most_file_operations, recover_all, stop }
import ./shop { baskets, till, till_after, with_shop }

with scenarios

data Access { user: Int, group: Int, mode: Int }

const tills = Access { user: 1000, group: 100, mode: 0o664 }
const supervisor = Access { user: 0, group: 0, mode: 0o600 }

// Programs that start from now on make files with this owner, group and mode.
fn run_as(who: Access) {
  main_host().edit_disk(disk => {
    (disk.user, disk.group, disk.default_umask) = (who.user, who.group, 0o666 - who.mode)
  })
}

fn access_to(path: Path) -> Access {
  found = main_host().run_function(() => file_details.metadata(path, follow: false))
    else panic("the file is there")
  Access { user: found.user, group: found.group, mode: found.mode }
}

test "a till may still write to a basket that root has recovered" {
  with_shop(() => {
    run_as(tills)
    stop(till_after("1", "new, 30"))
    expect access_to("shop/baskets/1-1.open.1") == tills

    run_as(supervisor)
    expect baskets("recover 1-1").exit_code == 0
    expect access_to("shop/baskets/1-1.parked") == tills
  })
}

// Kills a till at that point of a request. Only a join has anything parked before it.
fn kill_during(line: Str, operation: Int) -> Bool {
  run_as(tills)
  if line.starts_with("join") { _ = till("2", "new, 10") }
  kill_before(operation, till_after("1", "new, 2*30"), line)
}

test "whatever root recovers, it leaves nothing in the folder that the tills can't use" {
  line = each("park", "join 2-1", "split 30", "close")
  points = distinct_kill_points("{line} for root", point => kill_during(line, point))
  operation = each(points + [most_file_operations])
  with_shop(() => {
    _ = kill_during(line, operation)
    run_as(supervisor)
    recover_all()

    for folder in main_host().run_function(() => io.list_names("shop")) {
      if folder == "prices.csv" { continue }
      expect access_to("shop/{folder}") == Access { ..tills, mode: 0o775 }
      for name in main_host().run_function(() => io.list_names("shop/{folder}")) {
        // The hidden files are saves that the kill cut off.
        if not name.starts_with(".") { expect access_to("shop/{folder}/{name}") == tills }
      }
    }
  })
}

fn set_umask(mask: Int) {
  main_host().edit_disk(disk => { disk.default_umask = mask })
}

test "the first prices leaves a store that the group can use" {
  (mask, folder_mode, file_mode) = each((0o022, 0o775, 0o664), (0o077, 0o770, 0o660))
  with_shop(() => {
    set_umask(mask)
    expect run_command("--store branch prices list.csv").exit_code == 0
    expect access_to("branch").mode == folder_mode
    expect access_to("branch/prices.csv").mode == file_mode
  })
}

fn set_mode(path: Path, mode: Int) {
  main_host().run_function(() => file_details.chmod(path, mode))
}

data Listed { is_folder: Bool, mode: Int }

// Everything in the working folder, by its path.
fn listing() -> Map<Text, Listed> {
  found = main_host().run_function(() => io.walk(".", _ => true))
  Map.of(found, entry => {
    listed = Listed { is_folder: entry.stat.kind is :folder, mode: access_to(entry.path).mode }
    (entry.path.display(), listed)
  })
}

table Errand  | arguments: Str {
  new_store   | "--store branch prices list.csv"
  deep_store  | "--store shop/south/branch prices list.csv"
  made_before | "--store shop/tills prices list.csv"
  new_prices  | "--store shop prices list.csv"
  recovery    | "--store shop recover 1-1"
}

test "under any umask, the group can use all that a supervisor makes, and nothing else changes" {
  (errand, mask) = (each(Errand.all), each(0..=0o077))
  with_shop(() => {
    _ = kill_during("30", most_file_operations)
    run_as(supervisor)
    main_host().run_function(() => io.remove_tree("shop/sizes"))
    set_mode("shop/tills", 0o700)
    before = listing()
    set_umask(mask)
    expect run_command(errand.arguments).exit_code == 0

    for path, found in listing() {
      if before.get(path) is some(earlier) {
        expect found == earlier
      } else if found.is_folder {
        expect found.mode == 0o770 | (0o007 & ~mask)
      } else if errand is :recovery {
        expect found.mode == tills.mode
      } else {
        expect found.mode == 0o660 | (0o006 & ~mask)
      }
    }
  })
}

test "a list that replaces another is open to the group, and to others just as that one was" {
  (old_mode, mask) = (each(0o600, 0o604, 0o640, 0o644, 0o660, 0o666), each(0o000, 0o022, 0o077))
  with_shop(() => {
    set_mode("shop/prices.csv", old_mode)
    set_umask(mask)
    expect baskets("prices list.csv").exit_code == 0
    expect access_to("shop/prices.csv").mode == old_mode | 0o060
  })
}
