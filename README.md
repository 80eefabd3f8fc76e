# basket

This Stet package holds pending changes to keyed records, so that someone who has made thirty edits can apply just seven today. It works out which other changes those seven need, previews the result, and keeps the rest for later. It uses no files, clock or network: you give it the records, and it tells you what to write.

A few words are used throughout:
- A **record** has a key and some fields, all of which are text. No two records share a key, or a value in a field that you declare unique.
- A **change** creates a record, edits one field, renames a key or deletes a record. It's **pending** until it's applied or discarded.
- The **base** is the records without the pending changes, and the **draft** is the records with all of them.
- The **selection** is the changes that you tick, and the earlier ones that those need, which are their **prerequisites**.
- A change is **restated** when it's worded again to suit the changes that now come before it. If bo's rename to bob is applied ahead of an edit of bo, that becomes an edit of bob.

## Getting started
In an empty folder, create a program and add the package. Replace `PATH/TO/BASKET` with the path of the folder that holds this README. Adding it takes a minute or two, since Stet proves some of its claims again, and so does your first release.

```sh
stet new . tool empty
stet add PATH/TO/BASKET admin/basket
```

Replace all of src/main.stet with this program.

```stet
import admin/basket { Basket, Change, Record }

fn show(title: Str, changes: [Change]) {
  Console.print(title)
  for change in changes { Console.print("  {change.id}. {change}") }
}

fn main() {
  bo = Record { key: "bo", fields: Map.of_pairs([("role", "viewer")]) }
  var basket = Basket.new([bo])

  // Add some changes. Each names its record by the key that it has in the draft.
  basket.add(:set_field("bo", "role", "editor"))
  basket.add(:rename("bo", "bob"))
  newcomer = basket.add(:create("bo", Map()))
  hire = basket.add(:create("cy", Map()))
  basket.add(:set_field("cy", "role", "admin"))

  // Tick the newcomer. It takes the key that the rename frees, so the rename is selected too.
  basket.tick([newcomer])

  // Preview the selection, and then apply just what was shown.
  preview = basket.preview()
  show("To apply:", preview.applied)
  basket.apply(preview)
  Console.print("The base has {basket.base.list().map(record => record.key).join(" and ")}.")
  show("Still pending:", basket.pending())

  // List what would be lost with the hire, and then discard just what was listed.
  losses = basket.losses([hire])
  show("Discarding {hire} also loses:", losses.also_lost)
  basket.discard(losses)
  show("Still pending:", basket.pending())
}
```

Then run it.

```sh
stet run
```

It prints these lines, in which change 1 has been restated as an edit of bob.

```text
To apply:
  2. rename bo to bob
  3. create bo
The base has bo and bob.
Still pending:
  1. edit bob: role viewer -> editor
  4. create cy
  5. edit cy: role (none) -> admin
Discarding 4 also loses:
  5. edit cy: role (none) -> admin
Still pending:
  1. edit bob: role viewer -> editor
```

demo/main.stet is a longer example, which also has a unique field, and shows ticks and reasons as a console would.

## The calls
| Call | What it does |
|-|-|
| `Basket.new(records, unique_fields, link_fields)` | Starts an empty basket. Either list of fields may be left out. |
| `add(action)` | Records `:create(key, fields)`, `:set_field(key, field, value)`, `:rename(key, new_key)` or `:delete(key)`, and returns its id. A value of `none` removes the field. Its key and its links are looked up in the draft. |
| `correct(id, slot, text)` | Replaces one text in a pending change. The slot is `:key` or `:field(name)`. |
| `base`, `draft` | Hold the records. Each has `get(key)`, `size()` and `list()`, which is sorted by key. |
| `pending()` | Lists the changes, oldest first. Each has its `id`, its `action`, the record `before` it, and a `mark` of `:unticked`, `:ticked` or `:needed`. |
| `prerequisites(id)` | Lists the changes that this one needs directly, and why. |
| `tick(ids)`, `tick_all()` | Selects changes, and all that they need. |
| `untick(ids)`, `untick_all()` | Deselects changes, all that need them, and any that were selected only for their sake. |
| `preview()` | Returns the changes that would be `applied`, the resulting `records`, and the `remaining()` changes, restated against those. |
| `apply(preview)` | Does what the preview showed. |
| `losses(ids)` | Lists the `chosen` changes, and those that would be `also_lost` with them. |
| `discard(losses)` | Drops what was listed, and restates the rest. |

A call that fails changes nothing. It fails with `NoRecord` for an unknown key, `NameTaken` for a key or a unique value that another record has, `NotPending` for an unknown id, and `Stale` if a preview or a list of losses is no longer what the basket would show. Links and corrections have a few more failures, which are described below.

A change, a reason or a failure prints as one line. Any text that isn't a single word is put in quotes, as in `edit bo: name (none) -> "Bo Lee"`, with its quotes, backslashes, control characters and invisible characters escaped. A bare `(none)` means that there's no value. A creation's line leaves out its fields, which are in its `action`.

## Links
A field that you declare as a link holds the key of a record. To run this example, put it in src/main.stet in place of the first.

```stet
import admin/basket { Basket, Record }

fn main() {
  ops = Record { key: "ops", fields: Map() }
  bo = Record { key: "bo", fields: Map.of_pairs([("team", "ops")]) }
  var basket = Basket.new([bo, ops], link_fields: ["team"])
  basket.add(:rename("ops", "infra"))  // In the draft, bo's team is now infra.
  _ = basket.add(:delete("infra")) catch e { Console.print("{e}") }

  basket.add(:create("sec", Map()))
  move = basket.add(:set_field("bo", "team", "sec"))
  basket.tick([move])  // This selects the creation of sec, and not the rename.
  for change in basket.preview().applied { Console.print("{change}") }
}
```

```text
infra is still linked to by the field team of bo (1 link in all)
create sec
edit bo: team ops -> sec
```

- **A link stays with its record.** It's shown with the key that its record has at that point, and never passes to another record that takes the old key.
- **Nothing is deleted or cleared for you.** Deleting a record fails with `StillLinked` while others in the draft link to it. That has the record's `key`, and all those `links`, sorted by their `key` and then their `field`.
- **A field may be both unique and a link.** Then no two records link to the same record by it.

## Corrections
A correction replaces a creation's key or one of its values, a rename's new key, or an edit's value. This example is also a whole src/main.stet.

```stet
import admin/basket { Basket, Record }

fn main() {
  var basket = Basket.new([Record { key: "bo", fields: Map() }], link_fields: ["team"])
  creation = basket.add(:create("sce", Map()))
  basket.add(:set_field("bo", "team", "sce"))
  basket.correct(creation, :key, "sec")
  for change in basket.pending() { Console.print("{change}") }
}
```

```text
create sec
edit bo: team (none) -> sec
```

The change keeps its id, its place, its record and its tick. The later changes are restated, and what the ticked ones need is worked out again. A correction fails with `NotSet` if the change doesn't set that text, so it can't add a field to a creation, or alter a deletion or a field's removal.

The new text is checked against the draft, where a link's key is looked up. It also has to work from the change's own place on, or you get one of these failures, and should add a new change instead:
- `CreatedLater { key, by }` means that a later change creates the linked record.
- `NameTakenUntil { name, until }` means that another record would share the key or the unique value, until a later change takes it away.

## What a change needs
There are five rules. A change needs an earlier one that:
- creates its record,
- frees a key or a unique value that it takes,
- creates a record that it sets a link to,
- takes away another record's link to a record that it deletes, by changing that field, removing it or deleting its holder, or
- is overwritten by it, as an edit of the same field is, or a rename of the same record, or any change to a record that it deletes.

Nothing else ties two changes together, so a rename can be applied before or after an edit of its record. A discard loses only the changes that can no longer be made, so a change outlives one that it only overwrites.

## Before you ship
### Writing to a database
To keep a database in step, call `apply` on a copy of the basket, make each of `preview.applied` to the database, in order and in one transaction, and keep the copy once that commits. Each action names its record by the key that it has at that moment, and none breaks a unique index or a foreign key.

**Nothing else may alter the basket from when you take the copy until the transaction ends** and you've kept the copy or dropped it. The package doesn't enforce that, so have every other `add`, `correct`, tick, untick, `apply` or `discard` wait until then, or refuse it. Otherwise, keeping the copy loses whatever was done to the original, with no warning. An added change is gone and the next one gets its id, a correction or a tick is undone, and a discarded change comes back.

**If the transaction fails,** roll it back, drop the copy and keep the original. That still has all its changes and ticks, so you can try again or go on editing. If you can't tell whether it committed, look in the database before you choose which to keep.

**If the database holds links as keys, it has to update them itself when it makes a rename.** A rename is one change, and no edits are listed for the links to its record. So in the same step, replace the old key with the new one in every link field of every record, including the renamed one, as a foreign key with `ON UPDATE CASCADE` does. Don't leave that until the end, since a later change may give the old key to another record. If it holds links as its own ids, a rename needs nothing more, but look up each link's key when you make the change that sets it. Either way, a creation may link to its own key.

### Programs that can't be released
**A program can't be released if it calls `add` under `must not panic`,** or from a function with `claim never panics`. That's because `add` would panic if its 64-bit ids ran out. Write `must only panic explicitly` instead, or leave that claim off. The other calls don't have this limit. Your program can have claims of its own, and Stet can use the package's claims to prove them.

### Names that look alike
Keys and values are stored and compared byte for byte. **Visible lookalikes, such as a Latin and a Cyrillic a, aren't marked,** so two different names can print alike. The invisible characters that Unicode calls default ignorable are escaped in a change, a reason or a failure, as in `create "sec\u{200b}"`, even inside an emoji or a word. **Printing a whole record or action doesn't escape them,** since Stet formats those in its own way, and nor does printing the text in one.

### Time and memory
Each pending change keeps a whole copy of its record, and a creation keeps two. So editing every field of a record that has 2,000, and then applying half, takes nearly 2 GB.

`add` takes time in proportion to the record's size, except that a refused deletion also sorts the links to it. Each call of `tick`, `untick` or `prerequisites` goes through the pending changes, so tick many ids in one call. `correct`, `preview`, `apply`, `losses` and `discard` copy all the records and all the changes. test/large.stet, with 20,000 changes to 100,000 small records, takes about a second.

## What's proved
These hold for any records and any changes, with or without links.

- **The records stay sound.** No two share a key or a unique value, and no link points at a missing record, in the base, the draft or a preview, or after any single change on the way to them. `new` keeps the records that it's given, and fails just if they break one of those rules. `get` and `list()` find just the records that are there.
- **Changes and links stay with their records.** Only a correction of a link can tie it to another record. A change's key, links, `before` record and prerequisites are always up to date.
- **`add` accepts just the changes that can be made to the draft,** and puts each one last, unticked, with an id that's never been used.
- **Refusals are true.** When `add` or `correct` fails with `NoRecord` or `NameTaken`, the draft agrees. `StillLinked` lists just the other records' links, in order. `CreatedLater` gives the change that creates the linked record, and `NameTakenUntil` gives the one that ends the first clash.
- **`correct` replaces just the text that was named,** keeps every tick, leaves the base alone and never panics. It's refused just if the change isn't pending or doesn't set that text, or if the new text would break a link or share a name, in the draft or on the way there. A refusal changes nothing.
- **The selection is the ticked changes and all that they need** by the five rules, and nothing else. Ticking and unticking alter nothing but marks, and a change that's just been unticked isn't selected. `prerequisites` lists just the changes that one needs directly, each with a true reason.
- **Applying a selection and then the remainder gives the same records as applying everything,** and never fails or panics.
- **`apply` does just what its preview showed.** That applies just the selection, and keeps all the other changes. It fails exactly when the preview is out of date, and then changes nothing.
- **A database stays in step.** If it holds the base and makes `preview.applied` as described above, it ends up with just `preview.records`. Each change finds its `before` record, overwrites no other record, and breaks no unique index or foreign key.
- **Nothing is lost unless it was listed.** `losses` lists the chosen changes, and just those others that can no longer be made in their turn, each of which needed a chosen one, directly or not. `discard` drops just those, keeps the others in order with their ticks, and leaves the base alone. It fails exactly when its list is out of date, and then changes nothing.

The proofs have three limits:
- The database is the one that promises/database.stet describes. It compares text byte for byte, has just the unique indexes and foreign keys that you declared, holds links as keys, and has no other writer. One that ignores case, say, may refuse a change that the basket accepts.
- The five rules are proved to be enough, but not to be the fewest that would do. An edit needs an earlier edit of the same field even if both set the same value.
- Unless a rule above says that a call never panics, it only covers calls that return. No proof covers running out of memory, or of 64-bit ids.

`stet prove --list-claims` lists every claim, and AGENTS.md says where to find the code, its promises and their proofs.

## What's only tested
- Tests check which refusal a call gives, and which key, name or id is in it, beyond what's said above.
- They check how changes, reasons and refusals are worded and quoted, with every default ignorable character in each kind of line.
- They check which reason `prerequisites` gives when two are true, and that a record's fields come out in the order of their names.
- They compare the package with a plain model, on long random sessions, and on every portion of every three-change basket that a small set of actions can make, with a small set of corrections too.
- The scripts in test/ run large baskets, whose time is only measured, and check what the examples on this page print.
- slow/install.sh installs the package in fresh programs and releases them, and slow/readme.sh follows this page from an empty folder. They take minutes, so `stet test --scripts` leaves them out.
