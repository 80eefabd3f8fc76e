# Notes

## Open questions about the spec
1. **Should printing a whole record or action escape invisible characters too?** The ticket names changes, reasons and refusals, and says that other text prints as today. The package words no line for a `Record`, an `Action`, a `Link` or a `Slot`, so `"{record}"` gets Stet's own format, which leaves a zero-width space as it is. That's unchanged, and README.md says so.

## Rules that must always hold
1. Applying some of my changes and then the rest gives exactly the records that applying them all would, with links too.
2. A change is never applied without its prerequisites, and ticking it selects nothing that it doesn't need.
3. What gets applied is what I saw in the preview.
4. No change is lost unless I was shown it first, and discarding never touches the applied records.
5. No two records ever share a key or a unique value, even partway through applying.
6. A pending change stays with its record, whatever that record is called by then.
7. No link ever points at a missing record, in the base, the draft or a preview, or partway through applying.
8. A link stays with the record that I chose, whatever is renamed, applied or discarded.
9. A correction replaces just the text that I named, and never touches the applied records.
10. A refused correction changes nothing.
11. A program that follows the README can install the package and be released, with true claims of its own.
12. What a refusal says is true of the basket that I'm looking at.
13. No printed change, reason or refusal hides a default ignorable character.

## Other rules
**Names and values**
- A unique name is a record's key, or its value in a field that the caller declares unique, such as an e-mail address.
- Keys, field names and values are text, and are compared byte for byte. So Ann and ann are different names, and creating Ann doesn't need the deletion of ann.
- An empty value is a value, so two records can't both have one in a unique field. Any number may leave that field out.

**Links**
- A link field holds the key of a record, which may be the record itself. A field that isn't declared as a link is plain text, even if it holds a key.
- A link that names no record is refused as an unknown key. The empty text is a key like any other, so it doesn't clear a link.
- Renaming a record changes every link to it, in that one change. A link is always shown with the key that its record has at that point.
- Deleting a record is refused while another record in the draft links to it. The refusal gives every such link, by key and then field.
- A change that sets a link needs the pending creation of the linked record. A deletion needs every earlier change that takes away another record's link to its record. Setting a link to the record that it already has takes nothing away. If an older reason is true too, that one is given.
- In a unique link field, no two records link to the same record. A link to itself counts there. A reason or a refusal names the record by its key at the turn of the change that takes it.
- A discard also loses an edit or a whole creation whose linked record is never created, and a deletion whose record would still be linked to.
- If a change has several faults, an unknown key is reported before a name that's taken: the change's own key first, and then its links in the order of its fields. At the start, clashes of keys and of plain values are reported before any fault in a link.

**Choosing and discarding**
- A change that alters nothing, such as setting a field to the value that it has, is recorded and listed like any other. It needs an earlier edit of that field, even one that sets the same value.
- Changes are never merged. Creating a record and deleting it again leaves two pending changes.
- Ticks outlast a discard. What the ticked changes need is then worked out again, so a change that wasn't selected may become needed. The marks and the next preview show that, and the list of losses doesn't.
- A discard never reorders changes. One that takes a name is lost if that name would now only be freed after its turn, and so is a deletion if a link to its record would only go after its turn.
- A preview goes stale when anything in it would differ, even a mark or a change that would only remain. A list of losses goes stale when anything in it would differ, even a mark, but not for a change outside it.

**Correcting**
- A correction replaces a creation's key or one of its values, a rename's new key, or an edit's value. It can't add a field to a creation, or alter a deletion or a field's removal.
- The change keeps its number, its place, its record and its tick. No change is added or lost. The later ones, the draft and any links are restated, and what the ticked changes need is worked out again.
- The new text is checked against the draft, even if it's the same as the old, and the change's other texts aren't. A link's key is looked up there too, so a creation links to itself by the key that its record has in the draft, and can't if a later change deletes it.
- The refusals, in order, are for a change that isn't pending, a text that it doesn't set, a link that names no record in the draft, and a name that another record has in the draft. The last two repeat the text as I gave it, even for a unique link.
- After those, a correction is refused if its link's record is only created later, or if two records would share its name at any point from its turn on. Each has a refusal of its own, which repeats the text as I gave it. A link's gives the record's creation, even if it only gets that key by a later rename. A name's gives the change that ends the first clash, and setting a field to the value that it has doesn't end one.

**Limits**
- While a caller writes a preview to its database from a copy of the basket, nothing else may alter the basket. The package doesn't enforce that, and keeping the copy loses whatever was done meanwhile.
- A basket lives in memory, and can't be saved or moved to newer records. It doesn't notice if someone else changes the records that it was started from, so applying could overwrite their edit unless the caller compares each change's `before` with its database.
