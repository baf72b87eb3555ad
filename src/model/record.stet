// What's been entered and decided about one plot in one picking. None of it tells what grows there.

pub type Grams = Int where 0 <= it <= 100_000, "Enter whole grams, from 0 to 100,000."
pub type Note = Text where it.char_count() <= 200, "Keep the note to 200 characters."
pub type Loss = pests | disease | weather | no_plants | spoiled_sample

// A lost plot has no weight at all, so it can't be mistaken for one that weighed nothing.
pub type Reading = weighed(Grams) | lost(Loss)

// Why an entry is sent back. It isn't free text, in which the breeder might name the variety.
pub type Doubt = weigh_again | check_typing | check_plot_number | look_again

pub type Status = submitted | approved | sent_back(Doubt)

pub data Entry { reading: Reading, status: Status, note: Note = "", author_id: Text, at: Moment }

// `earlier` is oldest first.
pub data Record { latest: Entry, earlier: List<Entry> = [] }

pub fn Record.entries(self) -> List<Entry> { @earlier + [@latest] }

// A record is saved whole with each entry, so one that grew without end would swamp the disk.
const max_undecided = 20

// Whether a plot has had so many entries in a row that its next has to be the breeder's decision.
pub fn needs_decision(saved: Record?) -> Bool {
  entries = saved?.entries() else return false
  entries.size >= max_undecided
    and entries[entries.size - max_undecided..].all(it => it.status is :submitted)
}

// This goes up with each entry, and is 0 before the first.
pub fn revision(saved: Record?) -> Int {
  if saved is some(found) { found.earlier.size + 1 } else { 0 }
}
