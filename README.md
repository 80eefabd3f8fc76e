# basket

A Stet package that holds pending changes to keyed records. Any portion of them can be applied or discarded, and it works out the prerequisites of each choice. It uses no files, clock or network: you give it the records, and it tells you what to write.

Add it to your program with `stet add PATH/TO/THIS/FOLDER admin/basket`, and then:

```stet
import admin/basket { Basket, Record }

fn main() {
  bo = Record { key: "bo", fields: Map.of_pairs([("role", "viewer")]) }
  var basket = Basket.new([bo], unique_fields: ["mail"])
  basket.add(:set_field("bo", "role", "editor"))
  basket.add(:rename("bo", "bob"))
  newcomer = basket.add(:create("bo", Map()))

  // The newcomer takes the key that the rename frees, so this selects the rename too.
  basket.tick([newcomer])
  preview = basket.preview()
  for change in preview.applied { Console.print("{change}") }  // rename bo to bob, create bo
  basket.apply(preview)

  left = basket.pending()[0]
  Console.print("{left}")  // edit bob: role viewer -> editor

  losses = basket.losses([left.id])
  Console.print("{losses.also_lost.size} others would be lost")  // 0 others would be lost
  basket.discard(losses)
}
```

demo/main.stet is a longer example, which prints what a console would show.

Installing takes a minute or two, since Stet proves some of the package's claims again, and so does your first release. Your program can have claims of its own, including ones about a basket. As in any program, Stet has to find their proofs, and it can use the package's claims to do so.

**One kind of program can't be released:** one that calls `add` under `must not panic`, or from a function with `claim never panics`. That's because `add` would panic if its 64-bit ids ran out. Write `must only panic explicitly` instead, or leave that claim off. The other calls don't have this limit.

## The calls
| Call | What it does |
|-|-|
| `Basket.new(records, unique_fields, link_fields)` | Starts an empty basket. Keys are always unique. Either list of fields may be left out. |
| `add(action)` | Records `:create(key, fields)`, `:set_field(key, field, value)`, `:rename(key, new_key)` or `:delete(key)`, and returns its id. A value of `none` removes the field. The key, and any link, is the one that its record has in the draft. |
| `correct(id, slot, text)` | Replaces one text in a pending change, and restates the later ones. The slot is `:key` or `:field(name)`. |
| `base`, `draft` | The records without the pending changes, and with all of them. Each has `get(key)`, `size()` and `list()`, which is sorted by key. |
| `pending()` | Lists the changes, oldest first. Each has its `id`, its `action`, the record `before` it, and a `mark` of `:unticked`, `:ticked` or `:needed`. |
| `prerequisites(id)` | Lists the changes that this one needs directly, and why. |
| `tick(ids)`, `tick_all()` | Selects changes, and all that they need. |
| `untick(ids)`, `untick_all()` | Deselects changes, all that need them, and any that were selected only for their sake. |
| `preview()` | Returns the changes that would be `applied`, the resulting `records`, and the `remaining()` changes, restated against those. |
| `apply(preview)` | Does what the preview showed. |
| `losses(ids)` | Lists the `chosen` changes, and those that would be `also_lost` with them. |
| `discard(losses)` | Drops what was listed, and restates the rest. |

A call that fails changes nothing. It fails with `NoRecord` for an unknown key or a link to one, `NameTaken` for a key or a unique value that another record has, `StillLinked` for the deletion of a record that others link to, `NotPending` for an unknown id, `NotSet` for a correction to a text that the change doesn't set, `CreatedLater` or `NameTakenUntil` for one that suits the draft but not the change's own place, and `Stale` if a preview or a list of losses is no longer what the basket would show.

A change, a reason or a failure prints as one line. A key, a field or a value that isn't a single word is put in quotes, as in `edit bo: name (none) -> "Bo Lee"`, with its quotes, backslashes and control characters escaped. A bare `(none)` means that there's no value. A creation's line leaves out its fields, which are in its `action`.

The invisible characters that Unicode calls default ignorable are treated like control characters, as in `create "sec\u{200b}"`. That includes a joiner inside an emoji or a word. **Visible lookalikes, such as a Latin and a Cyrillic a, aren't marked,** so two different names can still print alike. Names are stored and compared byte for byte. The text in a record or an action isn't escaped, even if you print the whole record or action, which Stet formats in its own way.

## Writing to a database
To keep a database in step, call `apply` on a copy of the basket, make each of `preview.applied` to the database, in order and in one transaction, and keep the copy once that commits. Each action names its record by the key that it has at that moment, and none breaks a unique index or a foreign key.

**Nothing else may alter the basket from when you take the copy until the transaction ends** and you've kept the copy or dropped it. So have every other `add`, `correct`, tick, untick, `apply` or `discard` wait until then, or refuse it. Otherwise, keeping the copy loses whatever was done to the original, with no warning. An added change is gone and the next one gets its id, a correction or a tick is undone, and a discarded change comes back.

**If the transaction fails,** roll it back, drop the copy and keep the original. That still has all its changes and ticks, so you can try again or go on editing. If you can't tell whether it committed, look in the database before you choose which to keep.

**If the database holds links as keys, it has to update them itself when it makes a rename.** A rename is one change, and no edits are listed for the links to its record. So in the same step, replace the old key with the new one in every link field of every record, including the renamed one, as a foreign key with `ON UPDATE CASCADE` does. Don't leave that until the end, since a later change may give the old key to another record. If it holds links as its own ids, a rename needs nothing more, but look up each link's key when you make the change that sets it. Either way, a creation may link to its own key.

## Links
A link field holds the key of a record, which may be the record itself. Links may form circles, and the starting records may come in any order. A record without the field has no link.

```stet
ops = Record { key: "ops", fields: Map() }
bo = Record { key: "bo", fields: Map.of_pairs([("team", "ops")]) }
var basket = Basket.new([bo, ops], link_fields: ["team"])
basket.add(:rename("ops", "infra"))  // In the draft, bo's team is now infra.
basket.add(:create("sec", Map()))
move = basket.add(:set_field("bo", "team", "sec"))

// This selects the creation of sec, and not the rename.
basket.tick([move])
for change in basket.preview().applied { Console.print("{change}") }  // create sec, edit bo: team ops -> sec
```

- **A link stays with its record.** Wherever it's shown, it has the key that its record has at that point, and it never passes to another record that takes the old key.
- **Nothing is deleted or cleared for you.** Deleting a record is refused while another one in the draft links to it. `StillLinked` has the record's `key`, and all those `links`, each a `key` and a `field`, sorted in that order. It prints as `ops is still linked to by the field team of ann (2 links in all)`.
- **A field may be both unique and a link.** Then no two records link to the same record by it, whatever that record is called.

## Corrections
A correction replaces a creation's key or one of its values, a rename's new key, or an edit's value. It can't add a field to a creation, or alter a deletion or a field's removal.

```stet
var basket = Basket.new([bo, ops], link_fields: ["team"])
creation = basket.add(:create("sce", Map()))
basket.add(:set_field("bo", "team", "sce"))
basket.correct(creation, :key, "sec")
for change in basket.pending() { Console.print("{change}") }  // create sec, edit bo: team ops -> sec
```

The change keeps its id, its place and its record. The later changes, the draft and any links are restated. Ticks are kept, and what the ticked changes need is worked out again.

- **The new text is checked against the draft,** even if it's the same as the old, and a link's key is looked up there. The refusals, in order, are `NotPending`, `NotSet`, `NoRecord` and `NameTaken`.
- **It also has to work in the change's own place.** If it doesn't, the refusal repeats the text as you gave it, and gives the id of the change that's in the way. To use such a text, add a new change.
  - `CreatedLater { key, by }` means that a later change creates the linked record: `sec is only created later, by change 2`.
  - `NameTakenUntil { name, until }` means that two records would have the name at once: `another record has the mail b@x until change 2`. That's the change that takes it from the first record that would share it. Others may have it after that.

## What a change needs
A change needs an earlier one that:
- **creates its record,**
- **frees a key or a unique value that it takes,**
- **creates a record that it sets a link to,**
- **takes away another record's link to a record that it deletes,** by changing that field, removing it or deleting its holder, or
- **is overwritten by it:** an edit of the same field, a rename of the same record, or any change to a record that it deletes. Left for afterward, that would undo the later change or find no record.

Nothing else ties two changes together. A rename can be applied before or after an edit of its record, or a change that links to it, and the one that's left is restated.

A discard loses only the changes that can no longer be made, because their record or one that they link to is never created, a name that they take is never freed, or a record that they delete would still be linked to. A change outlives one that it only overwrites.

## What it costs
Each pending change keeps a whole copy of its record, as `before`, and a creation keeps two. So memory grows with the number of changes times the size of their records: editing every field of a record that has 2,000, and then applying half, takes nearly 2 GB.

`add` takes time in proportion to the record's size, however many links point at it, except that a refused deletion lists and sorts those. Each call of `tick`, `untick` or `prerequisites` goes through the pending changes, so tick many ids in one call. `correct`, `preview`, `apply`, `losses` and `discard` copy all the records and all the changes. test/large.stet, with 20,000 chained changes to 100,000 small records, takes about a second. test/large_links.stet and test/large_corrections.stet, with 100,000 linked records, each take about half that.

## What's proved
These hold for any records and any changes, with or without links.

**Records and changes**
- No two records share a key or a unique value, in the base, the draft or a preview, or after any single change on the way to them.
- `new` keeps the records, unique fields and link fields that it's given, and fails just if two records clash or a link names none of them. `get` finds the record that has a key, and `list()` returns every record and no other, in the order of their keys.
- `add` accepts just the changes that can be made to the draft, and puts each one last, unticked. Each creation gets a record of its own, and no id is ever used twice.
- When `add` or `correct` fails with `NoRecord`, the draft has no record with the key that it gives. When it fails with `NameTaken`, a record in the draft has the name that it gives.
- `pending()` and `remaining()` show each of their changes, in order, with its own id and mark.
- A pending change stays with its record. Its key, its `before` record and its prerequisites are always up to date, even after a correction, an apply or a discard.

**Links**
- No link points at a missing record, in the base, the draft or a preview, or after any single change on the way to them. `get` always finds the key that a link shows (proved.stet).
- `add` ties each link to the record that has that key in the draft, or to the new record if it's a creation's own key. Only a correction of that link can tie it to another. A rename, an apply or a discard never does.
- In records, actions and `before`, a link shows the key that its record has at that point.
- A deletion is refused as `StillLinked` only while other records link to its record, and is never accepted while they do. The refusal gives each of those links once, in order, and no other.

**Correcting**
- `correct` replaces just the text that was named. A link is tied to the record that has that key in the draft. Every change keeps its id, its place, its record and its tick, and the base is untouched.
- The draft changes only in that key or value, and in how links to a corrected key are shown. It doesn't change at all if a later change overwrites the text.
- A correction is refused just if the change isn't pending or doesn't set that text, or if the new text is a link to a missing record or a name that another record has. Links and names are checked in the draft, and at each point on the way there where the record would hold the new text.
- `CreatedLater` and `NameTakenUntil` are only given for a text that suits the draft, and repeat it. The first gives the later change that creates the linked record. The second gives the next change that takes the name from the other record, after the first point at which they'd share it.
- A refused correction changes nothing, and `correct` never panics.

**Choosing**
- The selection is always the ticked changes, all that they need by the five rules above, and nothing else.
- `prerequisites` lists just the changes that one needs directly, oldest first, each with a true reason. A reason that names a key or a value gives it as it appears in the change that you asked about.
- `tick` ticks just the changes that it's given. `untick` deselects those and all that need them, however indirectly, and keeps every other tick. Both fail only for an id that isn't pending, and neither alters anything but marks.

**Applying**
- Applying a selection and then the remainder never fails or panics, and leaves every record with the same key, fields and links as applying everything (proved.stet).
- The prerequisites are enough. Any selection can be made to the base, and then its remainder, without a missing record, a broken link or a clash of names.
- A preview applies just the selected changes, and keeps all the others.
- A database that holds the base, and makes `preview.applied` in order and by key, updating links at each rename, ends up with just `preview.records`. Each change finds its `before` record under its key, overwrites no other record and breaks no unique index or foreign key. In the same way, `remaining()` leads from there to the draft, and `pending()` from the base to the draft.
- `apply` gives the base and the remaining changes that its preview showed. It fails exactly when that preview is out of date, and then changes nothing.

**Discarding**
- `losses` lists the chosen changes, and just those others that can no longer be made in their turn. Each of those needed a chosen one, directly or not. It fails only for an id that isn't pending.
- `discard` drops every change that was listed, and keeps all the others, in order and with their ticks. The base is untouched.
- `discard` fails exactly when its list is out of date, and then changes nothing. Making a list and discarding it at once is never refused as stale, and never panics (proved.stet).

## Where the proofs stop
- The database is the one that promises/database.stet describes: it compares text byte for byte, has just the unique indexes and foreign keys that you declared, holds links as keys, and nobody else writes to it. One that ignores case, say, may refuse a change that the basket accepts.
- The five rules are proved to be enough, but not to be the fewest that would do. An edit needs an earlier edit of the same field even if both set the same value.
- Unless a rule above says that a call never panics, it only covers calls that return. No proof covers running out of memory, or of 64-bit ids.

## What's only tested
- Which refusal `new`, `add` or `correct` gives, and which key, name or id is in it, beyond what's said above. For example, it's only tested that a `NameTaken` is about a name that you gave, and that the record which has it is another one.
- How changes, reasons and refusals are worded and quoted. Every default ignorable character is tried in each kind of line that shows a text.
- Which reason `prerequisites` gives when two are true.
- That a record's fields come out in the order of their names.
- That a large basket works, by the three scripts in test/. Their time is only measured.
- That a program can install the package and be released, with claims of its own that rely on each call, or with `must not panic` and every call but `add`. slow/install.sh tries that in fresh programs. It takes minutes, so `stet test --scripts` leaves it out: run it after you change a claim or a proof.

Tests also compare the package with a plain model, on long random sessions, and on every portion of every three-change basket that a small set of actions can make, with links and without. They also try a small set of corrections on every change in those baskets.
