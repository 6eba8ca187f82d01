// The stored data, and the rules that every change to it has to pass.
import time
import server/private_rows { Private }
import server/saved_state { Tx }
import server/store

pub type StationName = Text where 1 <= it.size <= 200

pub data Station { name: StationName, season_start_month: time.Month }

const max_stations = 100

// Every key of a station's data begins with its guide's id and then its own.
pub type State { pub stations: store.Table<(Text, Text), Private<Station>> = store.Table() }
pub State is store.Tables

pub const database = saved_state.Database<State>.new()

pub fn State.remove_station(edit self, guide: Str, id: Str) {
  State { stations: _ } = self  // A new table won't compile until it's listed here.
  @stations.remove((guide, id))
}

// Deletes a removed guide's data. The library calls it as that guide.
pub fn State.remove_member(edit self, edit tx: Tx, _member_id: Str) {
  State { stations: _ } = self  // A new table won't compile until it's listed here.
  _ = @stations.remove_range(:under(tx.user_id))
}

pub State is saved_state.Stored {
  keeps_members = true

  fn rules(before: State, after: State, edit tx: Tx) {
    State { stations } = after  // A new table won't compile until it's listed here.

    own_stations = stations.all_changes(before.stations, ((guide, _), _, row) => {
      guide == tx.user_id and (row is none or row?.owner == guide)
    })

    tx.guard_rule("only its guide changes a station", own_stations)

    tx.guard_rule(
      "a guide has at most 100 stations",
      stations.count_under(tx.user_id) <= max_stations,
      message: "You have too many stations.",
    )
  }
}
