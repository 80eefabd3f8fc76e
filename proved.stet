// Rules that span several calls. Nothing imports this file, which is only here to be proved.

import ./basket { Basket, ChangeId, Record, Records, Slot }
import ./records { RecordId, links_lead_somewhere }

// Applying a selection and then the remainder gives the same records as applying everything.
pub fn in_two_parts_and_at_once(start: Basket) -> (Records, Records) {
  claim never panics
  claim succeeds and every record: RecordId, slot: Slot {
    result.0.value(record, slot) == result.1.value(record, slot)
      and result.0.text(record, slot) == result.1.text(record, slot)
  }

  var in_parts = copy start
  in_parts.apply(in_parts.preview())
  (with_everything_applied(in_parts), with_everything_applied(start))
}

fn with_everything_applied(start: Basket) -> Records {
  claim succeeds and every record: RecordId, slot: Slot {
    result.value(record, slot) == start.draft.value(record, slot)
  }

  var basket = copy start
  basket.tick_all()
  basket.apply(basket.preview())
  basket.base
}

// Following a link always finds a record, in a base, a draft or a preview.
pub fn follow(all: Records, key: Str, field: Str) -> Record? {
  claim if all.link_fields.has(field) and all.get(key)?.fields.has(field) == true {
    result is not none
  }

  holder = try all.get(key)
  proof links_lead_somewhere(all, key, field)
  all.get(try holder.fields.get(field))
}

// Any pending changes can be discarded: a list of losses that's just been made is never refused.
pub fn discard_at_once(edit basket: Basket, ids: [ChangeId]) {
  claim never panics
  claim succeeds

  losses = basket.losses(ids) catch _ { return }
  basket.discard(losses)
}
