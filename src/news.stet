// What an entry adds to the log, once it has passed its checks.
import ./entries { Change, Entry }

pub type News {
  // the entry, without any name or plan that only repeats an earlier line
  pub readonly entry: Entry,

  // The entry's changes. `Entry.changes` copies them, which is too slow to do for each person.
  pub readonly changes: List<Change>,

  // The parties that a relay names which earlier lines formed at the very time it was heard. They
  // can't be looked up later, since the relay's own changes may give such a name to another party.
  pub readonly new_parties: List<Text>,
}
  claim @changes == @entry.changes()

pub fn News.new(take entry: Entry, take new_parties: List<Text> = []) -> News {
  changes = entry.changes()
  News { entry, changes, new_parties }
}
