// What an upgrade promises: a store that an older version wrote goes on working.
import io
import server/scenarios { CommandResult, main_host, power_loss, read_file, remove_file, write_file }
import ./basket_files { Cart, Scans, check_file_is_refused, parked }
import ./mishaps { is_confirmed, recover_all, stop }
import ./shop {
  baskets, idle_till, milk_and_salt, run_till, till, till_after, with_prices, with_shop,
}

with scenarios

test "a list that was in force before an upgrade still prices the tills' sales" {
  with_shop(() => {
    write_file("shop/prices.csv", "code;name;from;price;supplier;\n10;\"Leite\n1 L\";1;6;Sul;x\n")
    _ = till("1", "new, 5*10, close 30")
  })
}

test "old baskets are resumed, joined and closed, with or without their sizes" {
  with_shop(() => {
    _ = Cart { scans: [:milk], is_old: true }.park("1")
    _ = Cart { scans: [:salt], is_old: true }.park("2")
    if each(false, true) {
      for id in ["1-1", "2-1"] { remove_file("shop/sizes/{id}") }
    }

    _ = till("3", "resume 1-1, park, resume 1-1, join 2-1, close 33,90")
    expect baskets("show 1-1").stdout.ends_with("TOTAL R$ 33,90\n")
    expect baskets("show 2-1").stdout == "2-1 was joined into 1-1\n"
  })
}

test "whatever fails while an old basket gets its label, it keeps its goods" {
  with_shop(() => {
    _ = Cart { scans: [:milk], is_old: true }.park("1")
    process = idle_till("1")
    _ = simulate(() => is_confirmed(process, "resume 1-1"))
    stop(process)
    if each(false, true) { power_loss() }
    recover_all()
    _ = till("2", "resume 1-1, close 27,45")
  })
}

test "a label isn't a change to the basket" {
  with_shop(() => {
    _ = Cart { scans: [:milk], is_old: true }.park("1")
    (line, id, change) = each(("resume 1-1", "1-1", "scanned 5*10"), ("new", "1-2", "none"))
    stop(till_after("1", line))
    expect baskets("recover {id}").stdout.ends_with("last change: {change}\n")
  })
}

test "a file that's copied over an old parked basket is refused, if anything tells them apart" (
  scans: Scans,
  other: Cart,
) {
  // All that the old version kept about a file was its size.
  if other.is_old and other.scans.size == scans.size { return }
  with_shop(() => {
    _ = Cart { scans, is_old: true }.park("1")
    write_file(parked, other.park("2"))
    check_file_is_refused(parked)
  })
}

test "a store from before there were sizes can be recovered" {
  with_shop(() => {
    _ = till("1", "new, 5*10")
    _ = till("2", "new, 7*10")
    stop(till_after("1", "resume 1-1"))
    main_host().run_function(() => io.remove_tree("shop/sizes"))
    expect baskets("recover 1-1").exit_code == 0
    _ = till("2", "resume 1-1, close 27,45")
  })
}

test "an older version's store is listed and recovered, with a sale that was being closed" {
  with_shop(() => {
    closed = `88162a57 {"scanned":["10",5]}`
      + "\n"
      + `1d1dd5f2 {"closed":{"lines":[{"code":"10","name":"Leite","quantity":5,"unit_price":5.49,`
      + `"is_case_price":false,"amount":27.45}],"total":27.45}}`
      + "\n"
    for path in ["shop/baskets/1-1.open.1", "shop/finished/1-1"] { write_file(path, closed) }
    write_file("shop/baskets/2-1.parked", `89a185d0 {"scanned":["30",3]}` + "\n")
    write_file("shop/sizes/2-1", "30\n")
    write_file(
      "shop/prices.csv",
      "code;name;from;price;supplier\n10;Leite;1;6,00;Sul\n30;Sal;1;2,15;Norte\n",
    )

    expect baskets("list").stdout == """
      1-1  abandoned by till 1  1-1 is being closed; if that's stuck, recover 1-1
      2-1  parked               1 product, R$ 6,45

      """
    expect baskets("recover 1-1").stdout
      == "1-1 had been closed\n10  Leite  5 x  5,49  27,45\nTOTAL R$ 27,45\n"
  })
}

test "an old receipt is still shown" {
  with_shop(() => {
    lines = [
      `c6ced7dd {"scanned":["30",1]}`,
      `cd379a18 {"took_in":["1-1",{"counts":{"30":1}}]}`,
      `70889325 {"closed":{"lines":[{"code":"30","name":"Sal","quantity":2,"unit_price":2.15,`
        + `"is_case_price":false,"amount":4.30}],"total":4.30}}`,
    ]
    write_file("shop/finished/1-2", "{lines.join("\n")}\n")
    expect baskets("show 1-2").stdout == "1-2 is closed\n30  Sal  2 x  2,15  4,30\nTOTAL R$ 4,30\n"
  })
}

test "a sale with no discount has the events that it had before there were any" {
  with_prices(milk_and_salt, () => {
    _ = till("1", "new, 30, park, new, 30, join 1-1, close")
    expect (read_file("shop/finished/1-2") else "").lines() == [
      "7d4e0be4 basket 1-2",
      `1bdee68c {"scanned":["30",1]}`,
      `079183d4 {"took_in":["1-1",{"counts":{"30":1}}]}`,
      `487ae8f6 {"closed":{"lines":[{"code":"30","name":"Sal","quantity":2,"unit_price":2.15,`
        + `"is_case_price":false,"amount":4.30}],"total":4.30}}`,
    ]
    expect baskets("show 1-2").stdout == "1-2 is closed\n30  Sal  2 x  2,15  4,30\nTOTAL R$ 4,30\n"
  })
}

fn write_basket(file_name: Str, noted: Str, lines: [Text], torn: Str = "") {
  write_file("shop/baskets/{file_name}", "{lines.join("\n")}\n{torn}")
  write_file("shop/sizes/{file_name.cut('.').0}", "{noted}\n")
}

const after_discounted_join: List<Text> = [
  "6e1ef810 basket 1-1",
  `42189d31 {"scanned":["10",5]}`,
  `5b4ddf28 {"discounted":1.00}`,
  `80dd9aaa {"took_in_discounted":["2-1",{"counts":{"10":7}},0.20]}`,
]

test "a join with a discount is saved as it always has been" {
  with_shop(() => {
    _ = till("2", "new, 7*10, discount 0,20")
    _ = till("1", "new, 5*10, discount 1, join 2-1")
    expect read_file(parked) == "{after_discounted_join.join("\n")}\n"
    expect read_file("shop/sizes/1-1") == "144 80dd9aaa\n"
  })
}

test "labeled files that were left in the middle of a join and of a split are recovered" {
  with_shop(() => {
    write_file("shop/finished/.keep", "")
    write_basket("1-1.open.1", "20 6e1ef810", after_discounted_join)
    write_basket("2-1.joining.1-1", "79 858cc2a0", [
      "84303863 basket 2-1",
      `9303df74 {"scanned":["10",7]}`,
      `858cc2a0 {"discounted":0.20}`,
    ])
    write_basket(
      "3-1.open.3",
      "20 2171aa1d",
      ["2171aa1d basket 3-1", `a808d2c6 {"scanned":["30",3]}`],
      torn: `467c9239 {"gave_up":["3-2",{"counts":`,
    )
    write_basket("3-2.splitting.3-1", "72 176a25c6", [
      "322159e9 basket 3-2",
      `176a25c6 {"split_from":["3-1",{"counts":{"30":1}}]}`,
    ])

    stdout = """
      1-1  abandoned by till 1    1 product, R$ 58,68
      2-1  being joined into 1-1
      3-1  abandoned by till 3    1 product, R$ 6,45
      3-2  being split from 3-1

      """
    expect baskets("list") == CommandResult { stdout }
    expect baskets("recover 1-1") == CommandResult {
      stdout: """
        2-1 was joined in
        recovered and parked 1-1: 1 product, R$ 58,68
        last change: took in 2-1

        """,
    }

    expect baskets("recover 3-1") == CommandResult {
      stdout: """
        3-2 wasn't split off
        recovered and parked 3-1: 1 product, R$ 6,45
        last change: scanned 3*30

        """,
    }
  })
}

test "labeled files are checked against the sizes and checksums that were noted for them" {
  with_shop(() => {
    for (id, noted, label, scan) in [
      ("1-1", "50 42189d31", "84303863 basket 2-1", `dddb22fe {"scanned":["30",3]}`),
      ("1-2", "50 55061b06", "7d4e0be4 basket 1-2", `54b1b481 {"scanned":["30",3]}`),
      ("1-3", "80 3fe20f77", "8f2588e7 basket 1-3", `580c66eb {"scanned":["10",5]}`),
      ("1-4", "50 7b3b1768", "5befec0c basket 1-4", `7b3b1768 {"scanned":["10",6]}`),
      ("1-5", "50 76316a85", "a9846f0f basket 1-5", `76316a85 {"scanned":["10",5]}`),
    ] {
      write_basket("{id}.parked", noted, [label, scan])
    }

    stdout = """
      refused: the file of 1-1 belongs to another basket
      refused: the file of 1-2 belongs to another basket
      refused: the file of 1-3 is shorter than it once was
      refused: the file of 1-4 is damaged at line 2
      ok resumed 1-5: 1 product, R$ 27,45
      ok parked 1-5

      """
    expect run_till("2", "resume 1-1, resume 1-2, resume 1-3, resume 1-4, resume 1-5")
      == CommandResult { exit_code: 1, stdout }
  })
}
