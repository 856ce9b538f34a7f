// Copies one basket's file over another's, as `cp` would.
import server/scenarios { read_file, write_file }
import ./shop { ask, baskets, start_till, till, with_shop }

with scenarios

const parked = "shop/baskets/1-1.parked"
const opened = "shop/baskets/1-1.open.1"

fn contents_of(path: Str) -> Text { read_file(path) else panic("the file is there") }

test "a till stops when a file of the same size is copied over its own" {
  with_shop(() => {
    _ = till("2", "new, 3*30")
    process = start_till("1")
    for line in ["new", "5*10"] { expect ask(process, line).starts_with("ok") }
    salt = contents_of("shop/baskets/2-1.parked")
    write_file(opened, salt)

    confirmed = process.stdout()
    process.type_text(each("park\nresume 1-1\nclose\n", "close\n", "10\n", "total\n"))
    process.close_input()
    expect process.wait_for_exit(1s) == 3 and process.stdout() == confirmed
    expect read_file(opened) == salt
  })
}

test "a parked basket isn't listed with the goods of a file that was copied over it" {
  with_shop(() => {
    _ = till("2", "new, 3*30")
    _ = till("1", "new, 5*10")
    write_file(parked, contents_of("shop/baskets/2-1.parked"))
    expect baskets("list").stdout == """
      1-1  parked  the file of 1-1 belongs to another basket
      2-1  parked  1 product, R$ 6,45

      """
  })
}
