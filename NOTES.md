# Notes

## Open questions about the spec
- **What is a "unique name"?** Here it's a record's key, or its value in a field that the caller declares unique, such as an e-mail address.
- **Can one record refer to another?** The spec has no links, so a change uses only the record that it's about. A field that holds another record's key is plain text, and a rename doesn't update it.
- **Is a change lost with one that it only overwrites?** Here it isn't. Ticking the later of two edits to a field selects the earlier one, which would otherwise undo it afterward. But discarding the earlier one keeps the later one, which can still be made. The same goes for two renames, and for an edit that's followed by a deletion.
- **Should a discard warn that it will select other changes?** Here it only lists losses. Rename bo to bob, delete bob, create a new bo, and tick the creation. Discarding the rename loses nothing, but the deletion is then needed, and only the marks and the next preview show that. The alternative is to list newly needed changes with the losses, or to untick the creation.
- **Should a discard reorder changes to save one?** Here it doesn't. With the same three changes but the deletion last, discarding the rename loses the new bo and all its edits, which are listed first. Moving them after the deletion would keep them.
- **Is an edit needed by a later one that sets the same value?** Here it is, so ticking the later one selects both, though it alone would give the same records.
- **Are Ann and ann the same name?** Here they aren't, so creating Ann doesn't need the deletion of ann. A database that ignores case would refuse that selection. The caller can fold the case first, or the basket could take a rule for comparing names.
- **Can someone else change the records while changes are pending?** Here the basket wouldn't notice, and applying could overwrite their edit unless the caller compares each change's `before` with its database. Nor can a basket be saved, or moved to newer records.
- **Can one large record get thousands of changes?** Here each change keeps a copy of the whole record, which README.md gives the cost of. Keeping only what a change replaces would cure that, but `before` would no longer be the whole record.

## Rules that must always hold
1. Applying some of my changes and then the rest gives exactly the records that applying them all would.
2. A change is never applied without its prerequisites, and ticking it selects nothing that it doesn't need.
3. What gets applied is what I saw in the preview.
4. No change is lost unless I was shown it first, and discarding never touches the applied records.
5. No two records ever share a key or a unique value, even partway through applying.
6. A pending change stays with its record, whatever that record is called by then.

## Other rules
- Keys, field names and values are text, and are compared byte for byte. An empty value is a value, so two records can't both have one in a unique field. Any number may leave that field out.
- A change that alters nothing, such as setting a field to the value that it has, is recorded and listed like any other.
- Ticks outlast a discard. What the ticked changes need is then worked out again, so a change that wasn't selected may become needed.
- A preview goes stale when anything in it would differ, even a mark or a change that would only remain. A list of losses goes stale when anything in it would differ, even a mark, but not for a change outside it.
- A discard never reorders changes. One that takes a name is lost if that name would now only be freed after its turn.
- Changes are never merged. Creating a record and deleting it again leaves two pending changes.
- A basket lives in memory, and doesn't notice if someone else changes the records that it was started from.
