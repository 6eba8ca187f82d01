// The stored data, and the rules that every change to it has to pass.
import time
import server/api_keys
import server/private_rows { Private }
import server/saved_state { Tx }
import server/store
import ./day { Day }
import ./snow/reading { BoardSnow, HandDepth }

pub type StationName = Text where 1 <= it.size <= 200

pub data Station { name: StationName, season_start_month: time.Month }

// A hand measurement, or with no depth, its withdrawal. Its key ends with the time that it's for
// and then its id. Ids rise, so the last entry for a time is the one that counts.
pub data HandEntry { depth_mm: HandDepth?, recorded_at: Moment }

// A snow board, or with no snow, its withdrawal. Its key ends with the time that it was read and
// then its id. The last entry for a pair of times is the one that counts.
pub data BoardEntry { cleared_at: Moment, snow_mm: BoardSnow?, recorded_at: Moment }

// A guide who logs in is the owner of their own stations. The other roles are for their keys.
pub type Role = owner | guide | client | station(Text)

// Whose stations a caller works with, and how.
pub data Grant { guide: Text, role: Role }

data GrantIndexes { guide: store.Index<Text> }

GrantIndexes is store.Indexes<Text, Grant> {
  fn add_keys(edit self, _caller_id: Text, grant: Grant) { @guide.add(grant.guide) }
}

// server/api_keys names a key's caller by this and the key's id.
const key_prefix = "key:"

pub fn key_caller_id(key_id: Str) -> Text { key_prefix + key_id }

const max_stations = 100
const max_days = 50_000
const max_entries = 50_000  // This is for hand measurements and boards together.

// The entries for hand measurements or for boards, by guide, station, time and id. State spells
// this out, as the record of its saved layout does.
pub type Entries<T: Owned + Copy> = store.Table<(Text, Text, Moment, Text), Private<T>>

// Every key of a station's data begins with its guide's id and then its own. A grant's is its
// caller's id.
pub type State {
  pub stations: store.Table<(Text, Text), Private<Station>> = store.Table(),
  pub days: store.Table<(Text, Text, time.Date), Private<Day>> = store.Table(),
  pub hand_entries: store.Table<(Text, Text, Moment, Text), Private<HandEntry>> = store.Table(),
  pub board_entries: store.Table<(Text, Text, Moment, Text), Private<BoardEntry>> = store.Table(),
  pub grants: store.Table<Text, Grant, store.InMemory, GrantIndexes> = store.Table(),
}

pub State is store.Tables

pub const database = saved_state.Database<State>.new()

// A key that has just been revoked has no grant, and no stations under its own id.
pub fn State.grant_for(self, caller_id: Str) -> Grant {
  @grants.get(caller_id) else Grant { guide: caller_id, role: :owner }
}

// These two functions and the rules each list every table, so that a new one can't be forgotten.
pub fn State.remove_station(edit self, edit tx: Tx, guide: Str, id: Str) {
  State { stations: _, days: _, hand_entries: _, board_entries: _, grants: _ } = self
  @stations.remove((guide, id))
  _ = @days.remove_range(:under((guide, id)))
  _ = @hand_entries.remove_range(:under((guide, id)))
  _ = @board_entries.remove_range(:under((guide, id)))
  for (caller_id, grant) in @grants.all_with_key(it => it.guide, guide).to_list() {
    if grant.role != :station(id) { continue }
    api_keys.revoke(edit tx, :team(guide), caller_id.trim_prefix(key_prefix))
    @grants.remove(caller_id)
  }
}

// Deletes a removed guide's data. The library calls it as that guide.
pub fn State.remove_member(edit self, edit tx: Tx, _member_id: Str) {
  State { stations: _, days: _, hand_entries: _, board_entries: _, grants: _ } = self
  _ = @stations.remove_range(:under(tx.user_id))
  _ = @days.remove_range(:under(tx.user_id))
  _ = @hand_entries.remove_range(:under(tx.user_id))
  _ = @board_entries.remove_range(:under(tx.user_id))
  for caller_id in @grants.all_with_key(it => it.guide, tx.user_id).keys() {
    @grants.remove(caller_id)
  }

  api_keys.revoke_team_keys(edit tx, copy tx.user_id)
}

pub State is saved_state.Stored {
  keeps_members = true

  // A rule that's proved of every route has to have its `proved require` here, and not in a helper.
  fn rules(before: State, after: State, edit tx: Tx) {
    State { stations: _, days: _, hand_entries, board_entries, grants: _ } = after
    actor = before.grant_for(tx.user_id)
    guard_stations(before, after, edit tx)
    guard_readings(before, after, actor, edit tx)

    own_hands = may_change_entries(actor, before.hand_entries, hand_entries)
    tx.guard_rule("only its guides add to a station's measurements", own_hands)
    hands_stay = entries_stay(before.hand_entries, hand_entries, after)
    kept_hands_stay =
      tx.keeps_rule("a measurement stays as it was for as long as its station does", hands_stay)
    proved require kept_hands_stay

    own_boards = may_change_entries(actor, before.board_entries, board_entries)
    tx.guard_rule("only its guides add to a station's boards", own_boards)
    boards_stay = entries_stay(before.board_entries, board_entries, after)
    kept_boards_stay =
      tx.keeps_rule("a board stays as it was for as long as its station does", boards_stay)
    proved require kept_boards_stay

    guard_keys(before, after, edit tx)
    guard_quotas(after, actor, edit tx)
  }
}

fn guard_stations(before: State, after: State, edit tx: Tx) {
  own_stations = after.stations.all_changes(before.stations, ((guide, _), _, row) => {
    guide == tx.user_id and (row is none or row?.owner == guide)
  })

  tx.guard_rule("only its guide changes a station", own_stations)
}

fn guard_readings(before: State, after: State, actor: Grant, edit tx: Tx) {
  own_days = after.days.all_changes(before.days, ((guide, station, _), _, row) => {
    guide == actor.guide
      and (actor.role is :owner or actor.role == :station(station))
      and (row is none or row?.owner == guide)
  })

  tx.guard_rule("only a station and its owner change its readings", own_days)

  readings_stay = after.days.all_changes(before.days, ((guide, station, _), old_row, new_row) => {
    if not after.stations.has((guide, station)) { return new_row is none }
    reader = private_rows.read_as(guide)
    earlier = old_row?.read(reader) else return true
    new_row?.read(reader) is some(later) and later.has_all_of(earlier)
  })

  tx.guard_rule("a reading stays as it was for as long as its station does", readings_stay)
}

fn may_change_entries<T: Owned + Copy + Equal>(
  actor: Grant,
  before: Entries<T>,
  after: Entries<T>,
) -> Bool {
  after.all_changes(before, ((guide, _, _, _), _, row) => {
    guide == actor.guide
      and (actor.role is :owner | :guide)
      and (row is none or row?.owner == guide)
  })
}

// Whether entries were only added to the stations that `state` has, and only removed from others.
fn entries_stay<T: Owned + Copy + Equal>(
  before: Entries<T>,
  after: Entries<T>,
  state: State,
) -> Bool {
  after.all_changes(before, ((guide, station, _, _), old_row, new_row) => {
    if state.stations.has((guide, station)) {
      old_row is none or old_row == new_row
    } else {
      new_row is none
    }
  })
}

fn guard_keys(before: State, after: State, edit tx: Tx) {
  own_grants = after.grants.all_old_rows(before.grants, grant => grant.guide == tx.user_id)
    and after.grants.all_new_values(before.grants, grant => grant.guide, id => id == tx.user_id)
  tx.guard_rule("only a guide changes their own keys", own_grants)
}

fn guard_quotas(state: State, actor: Grant, edit tx: Tx) {
  tx.guard_rule(
    "a guide has at most 100 stations",
    state.stations.count_under(tx.user_id) <= max_stations,
    message: "You have too many stations.",
  )

  tx.guard_rule(
    "a guide has at most 50,000 days of readings",
    state.days.count_under(actor.guide) <= max_days,
    message: "Your stations have too many days of readings.",
  )

  tx.guard_rule(
    "a guide has at most 50,000 hand measurements and boards",
    state.hand_entries.count_under(actor.guide) + state.board_entries.count_under(actor.guide)
      <= max_entries,
    message: "Your stations have too many hand measurements and boards.",
  )
}
