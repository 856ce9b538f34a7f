// An event as it's written in a basket's file. Only a join differs from `Event`, and saved files
// are the reason. Those from before discounts have a `took_in` with no amount, so a join that
// brings no discount is still written that way, and one that does has a name of its own.
import json { Json }
import ./basket { Event, Unpacking }
import ./bill { Bill }
import ./items { Code, Items, Quantity }
import ./names { BasketId }
import ./prices { Price }

pub type SavedEvent =
  | scanned(Code, Quantity)
  | voided(Code, Quantity)
  | took_in(BasketId, Items)
  | joined_into(BasketId)
  | gave_up(BasketId, Items)
  | split_from(BasketId, Items)
  | closed(Bill)
  | unpacked(Unpacking)
  | discounted(Price)
  | took_in_discounted(BasketId, Items, Price)

pub SavedEvent is Json { is_saved = true }

pub fn SavedEvent.of(take event: Event) -> SavedEvent {
  match take event {
    :took_in(id, items, discount) if discount == 0 => :took_in(id, items)
    :took_in(id, items, discount) => :took_in_discounted(id, items, discount)
    :scanned(code, quantity) => :scanned(code, quantity)
    :voided(code, quantity) => :voided(code, quantity)
    :joined_into(id) => :joined_into(id)
    :gave_up(id, items) => :gave_up(id, items)
    :split_from(id, items) => :split_from(id, items)
    :closed(receipt) => :closed(receipt)
    :unpacked(unpacking) => :unpacked(unpacking)
    :discounted(amount) => :discounted(amount)
  }
}

pub fn SavedEvent.into_event(take self) -> Event {
  match take self {
    :took_in(id, items) => :took_in(id, items, 0)
    :took_in_discounted(id, items, discount) => :took_in(id, items, discount)
    :scanned(code, quantity) => :scanned(code, quantity)
    :voided(code, quantity) => :voided(code, quantity)
    :joined_into(id) => :joined_into(id)
    :gave_up(id, items) => :gave_up(id, items)
    :split_from(id, items) => :split_from(id, items)
    :closed(receipt) => :closed(receipt)
    :unpacked(unpacking) => :unpacked(unpacking)
    :discounted(amount) => :discounted(amount)
  }
}

pub proof fn saved_form_keeps_event(event: Event) {
  claim identical(SavedEvent.of(event).into_event(), event)
}
