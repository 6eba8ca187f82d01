// Who may do what. Handlers look inside rows only through these functions, and don't test the
// caller themselves.
import server/private_rows { Reader }
import server/saved_state { Tx }

// Who is asking. The fields are private, so that handlers can't test a role or read a row.
pub check Viewer { reader: Reader }

// Who a change is for, which a handler can't set.
pub fn writer_for(tx: Tx) -> Viewer {
  claim result.reader.owner == tx.user_id

  Viewer { reader: private_rows.read_as(tx.user_id) }
}

// The id of the guide whose stations the viewer works with.
pub fn Viewer.guide(self) -> Str { @reader.owner }
