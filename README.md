# basket

A Stet package that holds pending changes to keyed records. Any portion of them can be applied or discarded, and it works out the prerequisites of each choice. It uses no files, clock or network: you give it the records, and it tells you what to write.

Add it to your program with `stet add PATH/TO/THIS/FOLDER admin/basket`, and then:

```stet
import admin/basket { Basket, Record }

fn main() {
  bo = Record { key: "bo", fields: Map.of_pairs([("role", "viewer")]) }
  var basket = Basket.new([bo], unique_fields: ["mail"])
  basket.add(:set_field("bo", "role", "editor"))
  basket.add(:rename("bo", "bob"))
  newcomer = basket.add(:create("bo", Map()))

  // The newcomer takes the key that the rename frees, so this selects the rename too.
  basket.tick([newcomer])
  preview = basket.preview()
  for change in preview.applied { Console.print("{change}") }  // rename bo to bob, create bo
  basket.apply(preview)

  left = basket.pending()[0]
  Console.print("{left}")  // edit bob: role viewer -> editor

  losses = basket.losses([left.id])
  Console.print("{losses.also_lost.size} others would be lost")  // 0 others would be lost
  basket.discard(losses)
}
```

demo/main.stet is a longer example, which prints what a console would show.

## The calls
| Call | What it does |
|-|-|
| `Basket.new(records, unique_fields)` | Starts an empty basket. Keys are always unique. |
| `add(action)` | Records `:create(key, fields)`, `:set_field(key, field, value)`, `:rename(key, new_key)` or `:delete(key)`, and returns its id. A value of `none` removes the field. The key is the one that the record has in the draft. |
| `base`, `draft` | The records without the pending changes, and with all of them. Each has `get(key)`, `size()` and `list()`, which is sorted by key. |
| `pending()` | Lists the changes, oldest first. Each has its `id`, its `action`, the record `before` it, and a `mark` of `:unticked`, `:ticked` or `:needed`. |
| `prerequisites(id)` | Lists the changes that this one needs directly, and why. |
| `tick(ids)`, `tick_all()` | Selects changes, and all that they need. |
| `untick(ids)`, `untick_all()` | Deselects changes, all that need them, and any that were selected only for their sake. |
| `preview()` | Returns the changes that would be `applied`, the resulting `records`, and the `remaining()` changes, restated against those. |
| `apply(preview)` | Does what the preview showed. |
| `losses(ids)` | Lists the `chosen` changes, and those that would be `also_lost` with them. |
| `discard(losses)` | Drops what was listed, and restates the rest. |

A call that fails changes nothing. It fails with `NoRecord` for an unknown key, `NameTaken` for a key or a unique value that another record has, `NotPending` for an unknown id, and `Stale` if a preview or a list of losses is no longer what the basket would show.

To keep a database in step, call `apply` on a copy of the basket, make each of `preview.applied` to the database, in order and in one transaction, and keep the copy once that commits. Each action names its record by the key that it has at that moment, and none breaks a unique index.

## What a change needs
A change needs an earlier one that:
- **creates its record,**
- **frees a key or a unique value that it takes,** or
- **is overwritten by it:** an edit of the same field, a rename of the same record, or any change to a record that it deletes. Left for afterward, that would undo the later change or find no record.

Nothing else ties two changes together. An edit and a rename of one record can be applied in either order, and the one that's left is restated.

A discard loses only the changes that can no longer be made, because their record is never created or a name that they take is never freed. A change outlives one that it only overwrites.

`add` takes time in proportion to the record's size, and ticking to the number of pending changes. `preview`, `apply`, `losses` and `discard` also copy the records. test/large.stet, with 20,000 chained changes to 100,000 records, takes about a second.

## What's proved
These hold for any records and any changes, for each call that returns.
- Applying a selection and then the remainder leaves every record with the same key and fields as applying everything (proved.stet).
- `new` keeps the records and unique fields that it's given, and fails only if two records clash. `add` accepts just the changes that can be made, and gives each creation a record of its own.
- No two changes ever get the same id, even after the first is gone, and the pending ones stay in the order they were added.
- Every pending change has the right key and `before` record, and its prerequisites come from the names that it really takes and frees, after an apply or a discard too.
- The selection is always the ticked changes, all that they need by the three rules above, and nothing else. A preview applies just those, and keeps each of the others as the same change to the same record.
- `tick` ticks just the changes that it's given. `untick` deselects those and all that need them, however indirectly, and keeps every other tick. Both fail only for an id that isn't pending, and neither alters anything but marks.
- `prerequisites` lists just the changes that one needs directly, oldest first, each with a true reason.
- The prerequisites are enough. Any selection can be made to the base, and then its remainder, without a missing record or a clash of names, so `preview` never panics.
- A database that holds the base, and makes `preview.applied` in order and by key, ends up with just `preview.records`. Each change finds its `before` record under its key, overwrites no other record and breaks no unique index. In the same way, `remaining()` leads from there to the draft, and `pending()` from the base to the draft. database.stet says what such a database does.
- `apply` gives the base and the remaining changes that its preview showed. It fails exactly when that preview is out of date, and then changes nothing.
- `losses` lists the chosen changes, and just those others that can no longer be made in their turn. `discard` keeps all the rest, in order and with their ticks. It fails exactly when its list is out of date, which a fresh one never is, and then changes nothing.
- After a discard, every change is either still pending, as the same change to the same record, or was in the list of losses, and never both. Each one that's lost needed a chosen one, directly or not. The base is untouched.
- No two records share a key or a unique value, in the base, the draft or a preview, or after any single change on the way to them.
- `get` finds the record that has a key, and `list()` returns every record and no other, in the order of their keys.

## What's only tested
- That a record's fields come out in the order of their names.

Tests compare the package with a plain model, on long random sessions, and on every portion of every three-change basket that a small set of actions can make.
