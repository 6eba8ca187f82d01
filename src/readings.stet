// The routes for what stations send.
import error
import json { Json }
import time
import server/http { Request, Response, SignedIn }
import server/private_rows { Private }
import server/verbs { Verbs }
import ./access
import ./day { Day }
import ./snow/reading { Reading }
import ./state { database }
import ./times

pub fn add_routes(edit router: http.Router<Text>) {
  router.read("GET /stations/:id/readings", list)
  router.with(http.Options { max_body: 2_000_000 }, group => {
    group.write("POST /stations/:id/readings", add)
  })
}

type Batch = List<Reading> where it.size <= 5_000

data NewReadings is Json { readings: Batch }
data Receipt is Json { added: Int = 0, repeated: Int = 0 }

// Saves all of a batch or none of it. A station that got no reply can just send it again.
fn add(caller: SignedIn<Text>, request: Request, id: Str, new: NewReadings) -> Response {
  database.write(request, caller, (state, tx) => {
    viewer = access.writer_for(state, tx, :post_readings(id))
    _ = viewer.station(state, id)
    var days = Map<time.Date, Day>(), receipt = Receipt {}
    for index, sent in new.readings {
      field = "readings[{index}].at"
      at = times.checked_minute(sent.at, tx.now, field)
      date = time.date(at)
      edit day = days.get_or_insert_by(date, () => viewer.day(state, id, date))
      match day.add(Reading { ..sent, at }) {
        :added => receipt.added += 1
        :repeated => receipt.repeated += 1
        :conflict => fail error.with_field(
          error.conflict("already has a different reading", code: "reading_conflict"),
          field,
        )
      }
    }

    for date, day in days {
      state.days.put((viewer.guide(), id, date), Private(viewer.guide(), day))
    }

    http.json_of(200, receipt)
  })
}

data WantedDay is http.Query { date: time.Date }
data ReadingList is Json { readings: List<Reading> }

// Returns a day's readings as they were sent, spikes and all.
fn list(caller: SignedIn<Text>, request: Request, id: Str, wanted: WantedDay) -> ReadingList {
  database.read(request, state => {
    viewer = access.viewer_for(state, caller, :read)
    _ = viewer.station(state, id)
    ReadingList { readings: viewer.day(state, id, wanted.date).readings }
  })
}
