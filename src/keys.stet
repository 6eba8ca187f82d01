// The routes for the keys that a guide gives to stations, other guides and clients.
import error
import json { Json }
import server/account
import server/api_keys
import server/http { Request, Response, SignedIn }
import server/members
import server/verbs { Verbs }
import ./access
import ./state { database, Grant, key_caller_id, Role }

const max_keys = 500

pub fn add_routes(edit router: http.Router<Text>) {
  router.with(members.slow, group => group.write("POST /keys", create))
  router.read("GET /keys", list)
  router.write("DELETE /keys/:id", revoke)
}

type KeyRole = station | guide | client

// `password` is needed from ten minutes after logging in, since a key outlasts its session.
data NewKey is Json { label: Text, role: KeyRole, station: Text?, password: account.Password? }
data KeyView is Json { id: Text, label: Text, role: KeyRole, station: Text?, last_used_at: Moment? }

fn NewKey.granted_role(self) -> Role {
  match (@role, @station) {
    (:station, some(id)) => :station(id)
    (:guide, none) => :guide
    (:client, none) => :client
    else =>
      fail error.with_field(error.bad_request("is for a station's key, which needs it"), "station")
  }
}

fn view(key: api_keys.Key, granted: Role) -> KeyView {
  role: KeyRole = match granted {
    :station(_) => :station
    :guide => :guide
    :client => :client
    :owner => panic("no key is made for an owner")
  }

  station = if granted is :station(id) { some(id) } else { none }
  KeyView { id: key.id, label: key.label, role, station, last_used_at: key.last_used_at }
}

fn create(caller: SignedIn<Text>, request: Request, new: NewKey) -> Response {
  role = new.granted_role()
  api_keys.create(
    request,
    caller,
    new.password,
    new.label,
    database,
    password_grace: 600s,
    (state, tx, key) => {
      viewer = access.writer_for(state, tx, :manage)
      if role is :station(id) { _ = viewer.station(state, id) }
      state.grants.insert(key_caller_id(key.id), Grant { guide: viewer.guide(), role })
      http.json(201, json.encode(view(key, role)))
    },
    rights: :team(caller.id),
    max_keys: max_keys,
  )
}

data KeyList is Json { keys: List<KeyView> }

fn list(caller: SignedIn<Text>) -> KeyList {
  state = database.state()
  viewer = access.viewer_for(state, caller, :manage)

  // A key that's made or revoked between these two reads is left out.
  keys = api_keys.list(database.members(), :team(viewer.guide()))
  KeyList {
    keys: keys.filter_map(key => view(key, (try state.grants.get(key_caller_id(key.id))).role)),
  }
}

fn revoke(caller: SignedIn<Text>, request: Request, id: Str) -> Response {
  database.write(request, caller, (state, tx) => {
    viewer = access.writer_for(state, tx, :manage)
    api_keys.revoke(edit tx, :team(viewer.guide()), id)
    state.grants.remove(key_caller_id(id))
    http.empty(204)
  })
}
