// The limits that a lemma has to require, so that a program that imports the package can prove it.
//
// A lemma's numbers and lists can be of any size, while code's can't, and `every record: RecordId`
// only covers the ids that code can hold. So some lemmas are only true within code's limits. The
// prover assumes those in this package's own folder, but not in an importer, which proves the
// lemmas again.
//
// So each use of these two looks always true, and the gate may pass without it, but removing one
// can stop a user's release. Only slow/install.sh shows that.

// Code can hold this id.
pub spec fn id_is_in_range(id: Int) -> Bool { Int.min_value() <= id <= Int.max_value() }

// Code can hold a list of this size.
pub spec fn size_is_in_range(size: Int) -> Bool { size <= Size.max_items() }
