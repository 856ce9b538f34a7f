// Recovers baskets as root with a private umask, as `sudo baskets recover` may.
import file_details
import server/scenarios { main_host }
import ./mishaps { stop }
import ./shop { ask, baskets, start_till, with_shop }

with scenarios

data Access { user: Int, group: Int, mode: Int }

const tills = Access { user: 1000, group: 100, mode: 0o664 }
const supervisor = Access { user: 0, group: 0, mode: 0o600 }

// Programs that start from now on make files with this owner, group and mode.
fn run_as(who: Access) {
  main_host().edit_disk(disk => {
    (disk.user, disk.group, disk.default_umask) = (who.user, who.group, 0o666 - who.mode)
  })
}

fn access_to(path: Path) -> Access {
  found = main_host().run_function(() => file_details.metadata(path, follow: false))
    else panic("the file is there")
  Access { user: found.user, group: found.group, mode: found.mode }
}

test "a till may still write to a basket that root has recovered" {
  with_shop(() => {
    run_as(tills)
    process = start_till("1")
    for line in ["new", "30"] { expect ask(process, line).starts_with("ok") }
    stop(process)
    expect access_to("shop/baskets/1-1.open.1") == tills

    run_as(supervisor)
    expect baskets("recover 1-1").exit_code == 0
    expect access_to("shop/baskets/1-1.parked") == tills
  })
}
