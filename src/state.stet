// The stored data, and the rules that every change to it has to pass.
import time
import server/private_rows { Private }
import server/saved_state { Tx }
import server/store
import ./day { Day }
import ./snow/reading { HandDepth }

pub type StationName = Text where 1 <= it.size <= 200

pub data Station { name: StationName, season_start_month: time.Month }

// A hand measurement, or with no depth, its withdrawal. Its key ends with the time that it's for
// and then its id. Ids rise, so the last entry for a time is the one that counts.
pub data HandEntry { depth_mm: HandDepth?, recorded_at: Moment }

const max_stations = 100
const max_days = 50_000
const max_hand_entries = 50_000

// Every key of a station's data begins with its guide's id and then its own.
pub type State {
  pub stations: store.Table<(Text, Text), Private<Station>> = store.Table(),
  pub days: store.Table<(Text, Text, time.Date), Private<Day>> = store.Table(),
  pub hand_entries: store.Table<(Text, Text, Moment, Text), Private<HandEntry>> = store.Table(),
}

pub State is store.Tables

pub const database = saved_state.Database<State>.new()

// These two functions and the rules each list every table, so that a new one can't be forgotten.
pub fn State.remove_station(edit self, guide: Str, id: Str) {
  State { stations: _, days: _, hand_entries: _ } = self
  @stations.remove((guide, id))
  _ = @days.remove_range(:under((guide, id)))
  _ = @hand_entries.remove_range(:under((guide, id)))
}

// Deletes a removed guide's data. The library calls it as that guide.
pub fn State.remove_member(edit self, edit tx: Tx, _member_id: Str) {
  State { stations: _, days: _, hand_entries: _ } = self
  _ = @stations.remove_range(:under(tx.user_id))
  _ = @days.remove_range(:under(tx.user_id))
  _ = @hand_entries.remove_range(:under(tx.user_id))
}

pub State is saved_state.Stored {
  keeps_members = true

  fn rules(before: State, after: State, edit tx: Tx) {
    State { stations, days, hand_entries } = after

    own_stations = stations.all_changes(before.stations, ((guide, _), _, row) => {
      guide == tx.user_id and (row is none or row?.owner == guide)
    })

    tx.guard_rule("only its guide changes a station", own_stations)

    own_days = days.all_changes(before.days, ((guide, _, _), _, row) => {
      guide == tx.user_id and (row is none or row?.owner == guide)
    })

    tx.guard_rule("only its guide changes a station's readings", own_days)

    readings_stay = days.all_changes(before.days, ((guide, station, _), old_row, new_row) => {
      if not stations.has((guide, station)) { return new_row is none }
      reader = private_rows.read_as(guide)
      earlier = old_row?.read(reader) else return true
      new_row?.read(reader) is some(later) and later.has_all_of(earlier)
    })

    tx.guard_rule("a reading stays as it was for as long as its station does", readings_stay)

    own_entries = hand_entries.all_changes(before.hand_entries, ((guide, _, _, _), _, row) => {
      guide == tx.user_id and (row is none or row?.owner == guide)
    })

    tx.guard_rule("only its guide adds to a station's measurements", own_entries)

    entries_stay = hand_entries.all_changes(
      before.hand_entries,
      ((guide, station, _, _), old_row, new_row) => {
        if stations.has((guide, station)) {
          old_row is none or old_row == new_row
        } else {
          new_row is none
        }
      },
    )
    tx.guard_rule("a measurement stays as it was for as long as its station does", entries_stay)

    tx.guard_rule(
      "a guide has at most 100 stations",
      stations.count_under(tx.user_id) <= max_stations,
      message: "You have too many stations.",
    )

    tx.guard_rule(
      "a guide has at most 50,000 days of readings",
      days.count_under(tx.user_id) <= max_days,
      message: "Your stations have too many days of readings.",
    )

    tx.guard_rule(
      "a guide has at most 50,000 hand measurements",
      hand_entries.count_under(tx.user_id) <= max_hand_entries,
      message: "Your stations have too many hand measurements.",
    )
  }
}
