import system { FakeDisk }

with Fs, Disk, FileInfo, FileControl = FakeDisk.new()

fn new_store() -> Store {
  Fs.files["shop/prices.csv"] = []
  Store.open("shop")
}

test "a parked basket has its events, even after a power cut" {
  store = new_store()
  _signed_in = store.sign_in("3")
  var held = Held.create(store, "3", :open("3"))
  held.commit(:scanned("10", 12))
  expect held.commit(:voided("10", 13)) fails Refused { .. }
  held.park()

  Disk.restart(each(0..10))
  saved = journal.replay_whole(io.read("shop/baskets/3-1.parked"), "3-1")
  expect saved.basket.items.count("10") == 12
}

test "a till's name is taken until it signs out, and its ids go on from there" {
  store = new_store()
  signed_in = store.sign_in("3")
  expect store.sign_in("3") fails Refused { reason: "till 3 is already running" }
  expect store.next_id("3") == "3-1"
  _ = take signed_in

  _again = store.sign_in("3")
  expect store.next_id("3") == "3-2"
}
