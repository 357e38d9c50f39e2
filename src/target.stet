// Says where each match is written, and what it has to be.
import ./index { Entry }
import ./search { Search }

// A name below the output folder, together with the entry that it's the name of. Only `Target.of`
// makes one, so the two can't be mixed up with another entry's on their way to the disk.
pub type Target {
  pub readonly name: Text,
  pub readonly entry: Entry,
  pub readonly fingerprint: u64,
}

pub fn Target.of(search: Search, position: Size) -> Target {
  require position < search.matches.size
  claim result.entry == search.entry and result.fingerprint == search.matches[position].fingerprint
  claim result.name == "{folder_for(search, position)}/{search.entry.name}"

  // Nothing is put in recovered/ while it has a rival, or when its search was cut short.
  claim result.name.starts_with("recovered/") == (search.verdict() is :assembled | :probable)

  // Nor if it has a risk of 1% or more.
  claim if result.name.starts_with("recovered/") { search.matches[position].risk() < 0.01 }

  Target {
    name: "{folder_for(search, position)}/{search.entry.name}",
    entry: search.entry,
    fingerprint: search.matches[position].fingerprint,
  }
}

// Returns the folder below the output for a search's match. Uncertain contents are kept apart.
pub fn folder_for(search: Search, position: Size) -> Text {
  claim result
    == if search.verdict() is :assembled | :probable {
      "recovered"
    } else {
      "candidates/{position + 1}"
    }

  if search.is_recovered() { "recovered" } else { "candidates/{position + 1}" }
}
