// The routes for waivers, each of which excuses one model from one test for a while.
import error
import json { Json }
import server/http { Created, Reply, Request, Response, SignedIn }
import server/verbs { Verbs }
import ./access
import ./paging { Page, Paging }
import ./state { database, max_waiver_days, Reversal, Stamp, Waiver }
import ./wording { NewReason }

pub fn add_routes(edit router: http.Router<Text>) {
  router.write("POST /makers/:maker_id/models/:model_id/waivers", grant)
  router.read("GET /makers/:maker_id/waivers", list)
  router.write("POST /makers/:maker_id/waivers/:id/revoke", revoke)
}

pub data WaiverView is Json {
  id: Text,
  model_id: Text,
  test_id: Text,
  reason: Text,
  expires_at: Moment,
  granted: Stamp,
  revoked: Reversal?,
}

pub fn view(id: Str, waiver: Waiver) -> WaiverView {
  Waiver { model_id, test_id, reason, expires_at, granted, revoked } = waiver
  WaiverView { id, model_id, test_id, reason, expires_at, granted, revoked }
}

data NewWaiver is Json { test_id: Text, reason: NewReason, expires_at: Moment }

fn grant(
  caller: SignedIn<Text>,
  request: Request,
  maker_id: Str,
  model_id: Str,
  new: NewWaiver,
) -> Response {
  database.write(request, caller, (state, tx) => {
    viewer = access.writer_for(state, tx, maker_id, :waive)
    NewWaiver { test_id, reason, expires_at } = new
    viewer.find(state.models, model_id).check_active()
    state.check_required(test_id)
    if not (0s < expires_at - tx.now <= 24h * max_waiver_days) {
      fail error.bad_request(
        "a waiver has to end within the next {max_waiver_days} days",
        code: "bad_expiry",
      )
    }

    waiver = Waiver { model_id, test_id, reason, expires_at, granted: access.stamp(state, tx) }
    id = tx.new_id()
    state.waivers.insert(viewer.key(id), viewer.seal(waiver))
    Created(view(id, waiver)).respond()
  })
}

fn list(
  caller: SignedIn<Text>,
  request: Request,
  maker_id: Str,
  wanted: Paging,
) -> Page<WaiverView> {
  database.read(request, state => {
    viewer = access.viewer_for(state, caller, maker_id)
    rows = state.waivers.all().under(maker_id)
    Page(rows.page(wanted.from, wanted.limit, ((_, id), stored) => view(id, viewer.open(stored))))
  })
}

data Revocation is Json { reason: NewReason }

fn revoke(
  caller: SignedIn<Text>,
  request: Request,
  maker_id: Str,
  id: Str,
  sent: Revocation,
) -> Response {
  database.write(request, caller, (state, tx) => {
    viewer = access.writer_for(state, tx, maker_id, :waive)
    var waiver = viewer.find(state.waivers, id)
    if waiver.revoked is not none {
      fail error.conflict("the waiver is already revoked", code: "already_revoked")
    }

    waiver.revoked = Reversal { by: access.stamp(state, tx), reason: sent.reason }
    state.waivers.put(viewer.key(id), viewer.seal(waiver))
    http.json_of(200, view(id, waiver))
  })
}
