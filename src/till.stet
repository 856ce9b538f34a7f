// A till's process. It answers each line with a reply whose last line starts with `ok` or
// `refused`, and says `ok` only once the change is on the disk.
import io
import printf
import sockets
import tasks
import ./bill { Bill }
import ./cases { plan_unpacking }
import ./held { Held }
import ./items { Code, Items, Quantity }
import ./money { Reais }
import ./names { BasketId, TillName }
import ./price_file { PriceFile }
import ./price_proofs
import ./price_spec { is_by_list, total_cost }
import ./prices { Price }
import ./refusal { Refused }
import ./request { Request }
import ./store { Store }
import ./transfer
import ./wording

unique type Till { store: Store, name: TillName, prices: PriceFile, held: Held? = none }

// Serves until the input ends or a signal asks it to stop, and then parks the basket. Returns false
// if a line was refused.
pub fn run(store: Store, name: TillName) -> Bool {
  _signed_in = store.sign_in(name)
  for entry in store.entries() {
    if entry.place == :open(name) {
      io.print_error("baskets: this till left {entry.id} open; ask a supervisor to recover it")
    }
  }

  var till = Till { store, name, prices: PriceFile.in_store(store) }
  sockets.receive_signals([:term, :int, :hup], signals => till.serve(signals))
}

fn Till.serve(edit self, signals: sockets.SignalQueue) -> Bool {
  // It leaves a basket behind only if a request, such as the last park, or a reply has failed.
  claim @held is none or Till.answer failed io.Error(_) or say failed _

  var input = io.stdin(), all_accepted = true
  loop {
    line = match next_input(edit input, signals) {
      :line(bytes) => bytes.utf8_lossy()
      :ended => break
      // This is how the input ends when a terminal hangs up, or a scanner is unplugged.
      :failed(error) => {
        @leave()
        fail error
      }
    }

    if line.is_blank() { continue }
    say(@answer(request.parse(line)) catch Refused(refused) {
      all_accepted = false
      "refused: {refused.reason}"
    })
  }

  @leave()
  all_accepted
}

fn Till.leave(edit self) {
  if @held is not none { say(@answer(:park)) }
}

type Input = line(List<u8>) | ended | failed(io.Error)

// Signals are only looked at here, so they never interrupt a command.
fn next_input(edit input: io.Reader, signals: sockets.SignalQueue) -> Input {
  (read, signal) = tasks.race(() => read_input(edit input), () => signals.next())
  if signal is none { read } else { :ended }
}

fn read_input(edit input: io.Reader) -> Input {
  line = input.read_line() catch error { return :failed(error) }
  :line(line else return :ended)
}

fn say(reply: Str) { io.write_stdout("{reply}\n") }

fn Till.answer(edit self, asked: Request) -> Text {
  // A basket is closed only on request, for the amount that was typed.
  claim before Till.close(_, paid) { asked == :close(paid) }
  claim if succeeds and asked is :close(_) {
    any Till.close(_, _) returned reply { reply == result }
  }

  // What's scanned, voided or unpacked is what was typed, and it's done once.
  claim before Till.scan(_, code, quantity) { asked == :scan(code, quantity) }
  claim before Till.void(_, code, quantity) { asked == :void(code, quantity) }
  claim before Till.unpack(_, code, cases) { asked == :unpack(code, cases) }
  claim if succeeds and asked is :scan(_, _) { Till.scan returned _ }
  claim if succeeds and asked is :void(_, _) { Till.void returned _ }
  claim if succeeds and asked is :unpack(_, _) { Till.unpack returned _ }
  claim Till.scan.calls.size <= 1 and Till.void.calls.size <= 1 and Till.unpack.calls.size <= 1

  // A discount is given only on request, for the amount that was typed.
  claim before Till.discount(_, amount) { asked == :discount(amount) }
  claim if succeeds and asked is :discount(_) { Till.discount returned _ }

  if @held is some(basket) { basket.check_is_in_place() }
  match asked {
    :new => @start_basket()
    :scan(code, quantity) => @scan(code, quantity)
    :void(code, quantity) => @void(code, quantity)
    :unpack(code, cases) => @unpack(code, cases)
    :discount(amount) => @discount(amount)
    :total => "{wording.itemize(@bill())}\nok basket {@in_hand().entry.id} is still open"
    :park => @park()
    :resume(id) => @resume(id)
    :join(id) => @join(id)
    :split(part) => @split(part)
    :close(paid) => @close(paid)
    :help => "{request.help}\nok"
  }
}

const no_basket = Refused { reason: "there's no basket at this till" }

fn Till.in_hand(self) -> edit Held fails Refused { @held else fail no_basket }

fn Till.check_is_free(self) {
  if @held is some(basket) {
    fail Refused { reason: "park or close {basket.entry.id} first" }
  }
}

fn Till.start_basket(edit self) -> Text {
  @check_is_free()
  @held = Held.create(@store, @name, :open(@name))
  "ok started {@in_hand().entry.id}"
}

fn Till.resume(edit self, id: BasketId) -> Text {
  claim if succeeds {
    @held is some(in_hand)
      and any Held.resume(_, resumed, _) returned basket {
        resumed == id and identical(in_hand.journal, basket.journal)
      }
  }

  @check_is_free()
  @held = Held.resume(@store, id, @name)
  "ok resumed {id}: {@summarize()}"
}

fn Till.scan(edit self, code: Code, quantity: Quantity) -> Text {
  claim if succeeds {
    any Held.commit(_, event) returned _ { event == :scanned(code, quantity) }
  }

  claim Held.commit.calls.size <= 1

  // The price in the reply is never from an earlier list.
  claim before bill.price_after_scan(list, _, _, _) { (old @prices).has_just_read(list) }

  @prices.reread()
  article = @prices.list.article(code) else fail refusal.unlisted(code)
  name = printf.replace_control_chars(article.name)
  goods = @in_hand().items()
  price = bill.price_after_scan(@prices.list, goods, code, quantity) catch problem {
    fail problem.refusal()
  }

  @in_hand().commit(:scanned(code, quantity))
  count = @in_hand().items().count(code)
  "ok {quantity} x {name}: {count} in the basket at {money.format(price)}"
}

fn Till.void(edit self, code: Code, quantity: Quantity) -> Text {
  claim if succeeds {
    any Held.commit(_, event) returned _ { event == :voided(code, quantity) }
  }

  claim Held.commit.calls.size <= 1

  @in_hand().commit(:voided(code, quantity))
  "ok voided {quantity} of {code}: {@in_hand().items().count(code)} in the basket"
}

fn Till.unpack(edit self, code: Code, cases: Quantity) -> Text {
  claim if succeeds {
    any Held.commit(_, event) returned _ {
      event is :unpacked(saved)
        and saved.case_code == code
        and saved.cases == cases
        and is_by_list(@prices.list, saved)
    }
  }

  claim Held.commit.calls.size <= 1

  // The shopkeeper pays the same, at the prices that were just read.
  claim if succeeds { @prices.has_just_read(@prices.list) }
  claim if succeeds {
    old @held is some(before)
      and @held is some(after)
      and total_cost(@prices.list, after.items()) == total_cost(@prices.list, before.items())
      and after.discount() == before.discount()
  }

  if @held is none { fail no_basket }  // This is reported ahead of a list that can't be used.
  @prices.reread()
  unpacking = plan_unpacking(@prices.list, @in_hand().items(), code, cases)
  @in_hand().commit(:unpacked(unpacking))
  proof price_proofs.unpacking_keeps_total(
    @prices.list,
    unpacking,
    (old self).in_hand().items(),
    @in_hand().items(),
  )
  "ok unpacked {cases} of {code} into {unpacking.units} of {unpacking.product_code}"
}

// One bill decides both the refusal and the reply, in case the price list changes meanwhile.
fn Till.discount(edit self, amount: Price) -> Text {
  claim if succeeds {
    any Held.commit(_, event) returned _ { event == :discounted(amount) }
  }

  claim if succeeds { @held is some(after) and after.discount() == amount }
  claim if fails Refused(_) { io.File.add never called }

  // It's never more than the goods cost, at the prices that were just read.
  claim if succeeds { @prices.has_just_read(@prices.list) }
  claim if succeeds {
    old @held is some(before) and amount.units <= total_cost(@prices.list, before.items())
  }

  // Up to that, it goes ahead.
  claim after PriceFile.bill_for(_, _, _) returned made {
    if amount.units <= made.lines.sum(line => line.amount.units) { Held.commit called }
  }

  priced = @prices.bill_for(@in_hand().items(), amount)

  // If less came off than was asked for, that's all that the goods cost.
  if priced.discount < amount {
    fail Refused { reason: "the goods cost only R$ {money.format(priced.discount)}" }
  }

  @in_hand().commit(:discounted(amount))
  "ok R$ {money.format(amount)} off {@in_hand().entry.id}: {wording.summarize_bill(priced)}"
}

fn Till.bill(edit self) -> Bill { @prices.bill_for(@in_hand().items(), @in_hand().discount()) }

fn Till.summarize(edit self) -> Text {
  wording.summarize(edit @prices, @in_hand().items(), @in_hand().discount())
}

fn Till.park(edit self) -> Text {
  basket = @held.take() else fail no_basket
  id = basket.entry.id
  basket.park()
  "ok parked {id}"
}

fn Till.join(edit self, id: BasketId) -> Text {
  transfer.join(@store, edit @in_hand(), id)
  "ok joined {id} into {@in_hand().entry.id}: {@summarize()}"
}

fn Till.split(edit self, part: Items) -> Text {
  id = transfer.split(@store, @name, edit @in_hand(), part)
  """
    left in {@in_hand().entry.id}: {@summarize()}
    ok split off and parked {id}: {wording.summarize(edit @prices, part, discount: 0)}
    """
}

fn Till.close(edit self, paid: Reais?) -> Text {
  // What's saved is the bill of the basket in hand, and only if that's the amount paid.
  claim before Held.commit(basket, event) {
    old @held is some(in_hand)
      and basket.entry == in_hand.entry
      and event is :closed(saved)
      and (paid is none or paid == saved.total)
      and any PriceFile.bill_for(_, billed, agreed) returned made {
        identical(billed, in_hand.items()) and agreed == in_hand.discount() and made == saved
      }
  }

  // What's printed is what was saved.
  claim if succeeds {
    any Held.commit(basket, event) returned _ {
      event is :closed(saved) and result == closing_reply(basket.entry.id, saved)
    }
  }

  // At the right amount, or with none, it goes ahead.
  claim after PriceFile.bill_for(_, _, _) returned made {
    if paid is none or paid == made.total { Held.commit called }
  }

  // The store had no finished basket with this id, and now it has.
  claim if succeeds {
    old @held is some(in_hand)
      and @held is none
      and any Held.file_away(filed) returned _ { filed.entry == in_hand.entry }
  }

  receipt = @bill()
  if paid is some(amount) and amount != receipt.total {
    fail Refused { reason: "the total is R$ {money.format(receipt.total)}" }
  }

  @in_hand().commit(:closed(receipt))
  basket = @held.take() else panic("it was just committed to")
  id = basket.entry.id
  basket.file_away()
  closing_reply(id, receipt)
}

fn closing_reply(id: BasketId, receipt: Bill) -> Text {
  "{wording.itemize(receipt)}\nok closed {id}"
}
