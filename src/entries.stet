// What hand measurements and boards share. Their entries can only be appended, so a mistake is put
// right by another entry for the same time, and both stay on record.
import server/http
import server/store
import ./access { Viewer }
import ./state { Entries }

pub type PageSize = Int where 1 <= it <= 200
pub data Wanted is http.Query { from: Text = "", limit: PageSize = 50 }

// Returns a page of all of a station's entries, with the latest first. `view` is given each one's
// id and time.
pub fn page<T: Owned + Copy, View: Owned>(
  viewer: Viewer,
  entries: Entries<T>,
  station: Str,
  wanted: Wanted,
  view: fn(Str, Moment, T) -> View,
) -> store.Page<View> {
  rows = entries.all().under((viewer.guide(), station)).reversed()
  rows.page(
    wanted.from,
    wanted.limit,
    ((_, _, at, id), stored) => view(id, at, viewer.open(stored)),
  )
}

// Returns the entries from `start` through `end` that haven't been replaced, each with its time.
// An entry replaces any earlier one with the same slot, and they come in the order of their slots.
pub fn standing<T: Owned + Copy, Slot: Ordered + Equal>(
  viewer: Viewer,
  entries: Entries<T>,
  station: Str,
  start: Moment,
  end: Moment,
  slot_of: fn(Moment, T) -> Slot,
) -> List<(Moment, T)> {
  var found = List<(Moment, T)>()
  for row in entries.all()
      .from((viewer.guide(), station, start))
      .through((viewer.guide(), station, end)) {
    (_, _, at, _) = row.key()
    found.push((at, viewer.open(row.value())))
  }

  // Ids rise, so a slot's entries are found in the order that they were made, and stay in it.
  found.sort_by(((at, entry)) => slot_of(at, entry))
  found.chunks_by(((at, entry)) => slot_of(at, entry)).map(same => same[same.size - 1])
}
