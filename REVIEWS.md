# Reviews

## 2027-01-07, at b04aa58, after corrections
Found two bugs, both in importing the package, with Stet 20270105-b000e3838. I found no wrong answer, panic or lost change in a running basket.

**What I tried,** all from a separate program that added the package:
- The README's install command and first example, and releases of small programs that import it.
- 3,000 random sessions of 60 calls, against a model of my own, comparing the base, the draft and every pending change after each call. They had links, unique links, 17,951 accepted corrections, and old previews and lists of losses. Nothing differed, given the refusals in NOTES.md's question 1.
- Corrections of a link to itself, of a text that a later change overwrites, to the same or an empty text, and with odd field names and ids.
- 50,000 and then 200,000 records with as many changes: one team emptied and deleted, one field edited again and again, one key reused, and a chain of links. Time grew in proportion, to 6 s at most.

### Bugs
**1. A program can't be released if it has a claim on a function that calls the package.**

Run `stet new app tool`, and in it `stet add PATH/TO/THIS/FOLDER admin/basket`. Empty src/ and test/, write this src/main.stet, run `stet accept`, commit, and run `stet release`.

```stet
import admin/basket { Basket }

fn count(basket: Basket) -> Int {
  claim result >= 0

  basket.pending().size
}

fn main() {
  var basket = Basket.new([])
  basket.add(:create("bo", Map()))
  Console.print("{count(basket)}")
}
```

- **Right answer:** it's released. SPEC.md asks for a package that other programs import, the claim is true of any list, and such a claim is how Stet tells an importer to rely on a package's proofs.
- **What it did:** exit 1, with `release: FAILED: 2 claims aren't proved (deps/admin.basket/changes.stet:462, deps/admin.basket/proofs/records.stet:108)`. Both are in the package, where the importer can't mend them. Without the claim, the program is released.
- `claim succeeds` on a function that does `basket.apply(basket.preview())` fails likewise, and adds basket.stet:90.
- `stet prove deps` passes in that program, but the release still fails afterward, as does `stet prove --thorough`. It failed at a32d6cd too, before corrections.

**2. The README's install command fails, and says that one of the package's claims is false.**

Run `stet new app tool`, and in it `stet add PATH/TO/THIS/FOLDER admin/basket`.

- **Right answer:** `add: passed.` and exit 0, as at a32d6cd, before corrections. It's the first thing that README.md tells a user to do.
- **What it did:** exit 3, every time, with the lines below. The package is installed, and the README's first example then builds, runs and is released. But a script stops there, and a user is told not to trust the proofs.

```
deps/admin.basket/proofs/changes.stet:247: this claim is false. Fails when base = Records { … }, …
NOT PROVED: `admin/basket` is installed, but isn't fully proved, so a build that uses the files above may be rejected. Its author has to fix that.
add: NOT READY: it's installed; next: follow the instructions above.
```

The gate sees neither bug. In the package's own folder, `stet prove --fresh` proves all 221 claims, and `stet release` passes. So the toolchain disagrees with itself, and may share the fault. The claim at line 247 looks true to me.

### For the owner to decide
The notes allow each of these, but it could hurt a user. I saw each with the ticket's starting records, and with desk as a unique link.

1. **A correction can be refused in words that the draft contradicts** (NOTES.md, question 1). Create cy in ops, create sec, and correct cy's team to sec: "no record has the key sec". The ticket's checks would accept that. A refusal can even name a text that I didn't type. Create cy with desk dev, set bo's desk to ops, rename ops to infra, remove bo's desk, and correct cy's desk to infra: "another record has the desk ops".
2. **Sending a link back just as it's shown can move it to another record.** Set bo's team to dev (1), rename dev to eng, and rename ops to dev. Change 1 reads "team ops -> dev". Correcting its team to dev is accepted, and makes it "team ops -> ops". The ticket asks for that lookup, but a form that sends every field back would undo the move.
3. **A deletion can become selected without being ticked,** which only the marks and the next preview show. Delete ann (1), set bo's mail to a@z (2), tick 2, and correct its mail to a@x: ann's deletion is now needed. Or rename bo to bob (1), delete bob (2), create bo (3), tick 3, and discard 1: nothing is listed as lost, and bo's deletion is now needed.
4. **Ticking one deletion can select another.** Delete ann (1), set bo's mail to a@x (2), delete bo (3), and tick 3. The preview deletes ann too, for the sake of an edit to a record that's about to go.
5. **A discard loses a change that could be made later on.** Rename bo to bob (1), create bo (2), and delete bob (3). Discarding 1 loses 2, which is listed first.
6. **Names that look alike are different.** Creating Ann doesn't need the deletion of ann, which a database that ignores case would refuse. And sec followed by a zero-width space is accepted beside sec and printed without quotes, so that typo can't be seen.
7. **Wide records take much memory.** Editing all 2,000 fields of one record, and then making one correction, took 1.4 GB.

## 2027-01-07, at db3703d, a second look
Found one bug, with Stet 20270105-b000e3838. It's bug 1 above, but it reaches much further than that report says. Bug 2 is still there too. Again I found no wrong answer, panic or lost change in a running basket.

**What I tried,** all from separate programs that added the package:
- The parts that are only tested. In 8,000 random sessions (647,680 calls, with setup), I compared every refusal, reason, printed line, mark, preview and list of losses with a model of my own, and whether old ones were stale. They had faulty starting records, fields declared twice, repeated and unknown ids, and keys and fields such as the empty text, `(none)`, `key`, a newline and an emoji. Nothing differed.
- The README's way of keeping a database in step, on SQLite with unique indexes and foreign keys, holding links as keys and then as ids. In 11,593 previews it refused no change, matched each `before`, and ended with the preview's records.
- Other kinds of importer. A web page, a library for JavaScript and a tool with `must only panic explicitly` were each released, having no claim. The first 300 sessions gave the same answers as JavaScript.
- The tickets' "as fast", against 5390d11 (before links) and a32d6cd (before corrections), with 200,000 records and 120,000 changes. In 12 runs on a noisy machine, no call's median was more than 6% slower than before corrections, or 25% slower than before links.
- 200,000 keys of 400 bytes that differ only in the middle, 200 fields that are all unique links, and 400,000 creations and deletions. None took more than 7 s.

### Bug
**3. A program that calls the package can't be released if it has a claim of its own, even one that has nothing to do with the basket.** That includes Stet's own tool and server starters.

Run `stet new app tool`, and in it `stet add PATH/TO/THIS/FOLDER admin/basket`. In src/main.stet, add `import admin/basket { Basket }`, and put `_ = Basket.new([])` first in `main`. Run `stet accept`, commit, and run `stet release`.

- **Right answer:** it's released. SPEC.md asks for a package that other programs import. The starter's one claim, in src/rules.stet, only says that `process` returns its input, and that file never sees a basket. With the package as it was at 5390d11, before links, the same program is released.
- **What it did:** exit 1, with `release: FAILED: 2 claims aren't proved (deps/admin.basket/basket.stet:90, deps/admin.basket/proofs/records.stet:108)`. `stet prove --thorough` fails too, even after `stet prove deps` has passed. `stet build` and `stet test` pass, so a user only finds out when they prove or ship. It failed at a32d6cd too, so it came with links.
- The same two lines in `stet new app server no-accounts` fail in the same way. Without them, both starters are released.
- A program that also calls `add`, `correct` and `apply`, and has `claim result >= 0` on a function that only divides a size by 20, fails at changes.stet:435 as well. Without that claim it's released.
- README.md only warns of "a claim on a function that calls the basket". Keeping claims away from the basket doesn't help, so that line says too little. A fix for bug 1 should be tried on these programs too.

### For the owner to decide
The README or the notes allow each of these, but it could hurt a user.

8. **The README's way of writing to a database loses a change that's added meanwhile.** Tick an edit of bo, copy the basket, and apply on the copy. While the transaction runs, add an edit of ann to the original, which gets the id 2. Then keep the copy, as told. Ann's edit is gone without warning, and the next change gets the id 2 again. The README doesn't say to hold off other calls until the commit.
9. **Showing why each change is needed is slow in a large basket,** since there's no call that gives them all. `prerequisites` for every change took 0.6 s with 5,000 changes, and 11 s with 20,000. Ticking those one at a time took 3 s and 73 s, though `tick` can take them all at once.
10. **One large value is copied by every change to its record.** With a photo of 1 MB in one field, 30 edits of another field took 125 MB to preview and apply, and 500 took 1.9 GB.
11. **A creation's line hides what it grants.** Creating cy with the role admin reads just "create cy", in the list and in the preview. A console that prints changes as the README does shows nothing of those fields, or of a correction to one.
