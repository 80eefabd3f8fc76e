# Notes

## Rules that must always hold
1. Applying some of my changes and then the rest gives exactly the records that applying them all would, with links too.
2. A change is never applied without its prerequisites, and ticking it selects nothing that it doesn't need.
3. What gets applied is what I saw in the preview.
4. No change is lost unless I was shown it first, and discarding never touches the applied records.
5. No two records ever share a key or a unique value, and no link ever points at a missing record, in the base, the draft or a preview, or partway through applying.
6. A pending change and a link each stay with the record that I chose, whatever is renamed, applied or discarded.
7. A correction replaces just the text that I named, or changes nothing if it's refused. It never touches the applied records.
8. What a refusal says is true of the basket that I'm looking at.
9. No printed change, reason or refusal hides a default ignorable character.
10. A program that follows the README can install the package and be released, with true claims of its own.

## Other rules
**Values and links**
- The empty text is a key or a value like any other. So two records can't both have it in a unique field, though any number may leave that field out, and it doesn't clear a link.
- A record may link to itself, links may form circles, and the starting records may come in any order. A record without a link field has no link there.
- A field that isn't declared as a link is plain text, even if it holds a key.
- A record's link to itself counts in a unique link field. A reason or a refusal names a unique link by the key that its record has at the turn of the change that takes it, unless it's a correction that's refused.
- If a change has several faults, an unknown key is reported before a name that's taken: the change's own key first, and then its links in the order of its fields. At the start, clashes of keys and of plain values are reported before any fault in a link.

**Choosing and discarding**
- Changes are never merged or skipped. Creating a record and deleting it again leaves two pending changes, and setting a field to the value that it has is listed like any other edit. Such an edit frees no name and takes no link away.
- If a change needs another for several reasons, the first of these is given: it creates the record, frees a name, would be overwritten, creates the linked record, or removes a link.
- After a discard, what the ticked changes need is worked out again, so a change that wasn't selected may become needed. The marks and the next preview show that, and the list of losses doesn't.
- A discard never reorders changes. One that takes a name is lost if that name would now only be freed after its turn, and so is a deletion if a link to its record would only go after its turn. A creation is lost whole if any record that it links to is never created.
- A preview goes stale when anything in it would differ, even a mark or a change that would only remain. A list of losses goes stale when anything in it would differ, even a mark, but not for a change outside it.

**Correcting**
- The new text is checked even if it's the same as the old, and the change's other texts aren't.
- The refusals, in order, are `NotPending`, `NotSet`, `NoRecord`, `NameTaken`, `CreatedLater` and `NameTakenUntil`. The last four repeat the text as I gave it.
- A creation is corrected to link to itself by the key that its record has in the draft, so it can't be if a later change deletes that record.
- `CreatedLater` gives the linked record's creation, even if that record only gets the key by a later rename. `NameTakenUntil` gives the change that ends the first clash, though others may have the name after that.

**Limits**
- A basket lives in memory, and can't be saved or moved to newer records. It doesn't notice if someone else changes the records that it was started from, so applying could overwrite their edit unless the caller compares each change's `before` with its database.
