// The routes for certificates. What one cites is fixed, but its status is worked out at each read.
import error
import format
import json { Json }
import server/http { Created, Reply, Request, Response, SignedIn }
import server/verbs { Verbs }
import ./access { Viewer }
import ./coverage { LineView, Status }
import ./evidence { Dossier, Validity }
import ./fleet
import ./heavy_reads
import ./paging { Page, Paging }
import ./promises
import ./records { Records }
import ./state { Certificate, database, Model, Stamp, State }
import ./traits { Traits }

pub fn add_routes(edit router: http.Router<Text>) {
  router.write("POST /makers/:maker_id/models/:model_id/certificates", issue)
  router.with(heavy_reads.limits, group => {
    group.read("GET /makers/:maker_id/models/:model_id/certificates", list)
    group.read("GET /makers/:maker_id/certificates/:id", show)
  })
}

data Summary {
  id: Text,
  model_id: Text,
  model_name: Text,
  model_version: Int,
  status: Validity,
  issued: Stamp,
  expires_at: Moment?,
}

Summary is Json { writes_null = true }

fn summary(
  id: Str,
  certificate: Certificate,
  model: Model,
  dossier: Dossier,
  now: Moment,
) -> Summary {
  Summary {
    id,
    model_id: certificate.model_id,
    model_name: model.name,
    model_version: model.version(),
    status: evidence.validity(certificate.lines, dossier, now),
    issued: certificate.issued,
    expires_at: evidence.expiry(certificate.lines),
  }
}

data EvidenceView is Json { line: format.Flat<LineView>, still_holds: Bool }
data LaterTest is Json { test_id: Text, test_name: Text, status: Status }

data CertificateView is Json {
  summary: format.Flat<Summary>,
  traits: Traits,
  evidence: List<EvidenceView>,
  later_tests: List<LaterTest>,
}

fn view(state: State, viewer: Viewer, id: Str, dossier: Dossier, now: Moment) -> CertificateView {
  claim every records: Records, model_id: Text {
    if succeeds and records.has_dossier(model_id, dossier) {
      every shown in result.evidence {
        line = shown.line.value
        promises.shows_own_failure(records, model_id, line.test_id, line.own_failure)
      }
    }
  }

  certificate = viewer.find(state.certificates, id)
  model = viewer.find(state.models, certificate.model_id)
  CertificateView {
    summary: format.Flat { value: summary(id, certificate, model, dossier, now) },
    traits: model.traits,
    evidence: certificate.lines.map(line => EvidenceView {
      line: format.Flat { value: coverage.line_view(state, viewer, line, dossier) },
      still_holds: evidence.still_holds(line, dossier, now),
    }),
    later_tests: evidence.later_lines(certificate.lines, dossier, now).map(line => LaterTest {
      test_id: line.test_id,
      test_name: line.test_name,
      status: coverage.status_of(line.standing),
    }),
  }
}

fn issue(caller: SignedIn<Text>, request: Request, maker_id: Str, model_id: Str) -> Response {
  database.write(request, caller, (state, tx) => {
    viewer = access.writer_for(state, tx, maker_id, :certify)
    viewer.find(state.models, model_id).check_active()
    dossier = fleet.dossier(state, viewer, model_id)
    certificate = draw_up(dossier, model_id, access.stamp(state, tx)) catch refused {
      fail explain(refused)
    }

    latest =
      state.certificates.all_with_key(it => it.model, viewer.key(model_id)).reversed().limit(1)
    if latest.values().any(stored => viewer.open(stored).lines == certificate.lines) {
      fail error.conflict("its latest certificate has the same evidence", code: "already_certified")
    }

    id = tx.new_id()
    state.certificates.insert(viewer.key(id), viewer.seal(certificate))
    Created(view(state, viewer, id, dossier, tx.now)).respond()
  })
}

fn draw_up(dossier: Dossier, model_id: Str, issued: Stamp) -> Certificate {
  claim every records: Records {
    if succeeds and records.has_dossier(model_id, dossier) and not dossier.is_withdrawn {
      promises.is_certifiable(records, result, issued.at)
    }
  }

  lines = evidence.gather(dossier.cases, issued.at)
  prove every records: Records {
    if records.has_dossier(model_id, dossier) {
      every at in 0..lines.size {
        promises.is_true_line(records, model_id, lines[at], issued.at)
      }
    }
  } by {
    prove every at in 0..lines.size {
      promises.is_true_line(records, model_id, lines[at], issued.at)
    } by {
      promises.owning_up_agrees(
        records,
        lines[at].test_id,
        dossier.cases[at].own,
        lines[at].standing,
      )
      promises.evidence_agrees(records, model_id, dossier.cases[at], lines[at].standing, issued.at)
    }
  }

  Certificate { model_id, issued, lines }
}

fn explain(refused: evidence.Refusal) -> error.Error {
  match refused {
    :no_tests => error.conflict("no tests are required yet", code: "no_tests")
    :uncovered(count) => error.conflict(
      "the model is failing or untested on {count} of the tests",
      code: "not_covered",
    )
  }
}

fn list(
  caller: SignedIn<Text>,
  request: Request,
  maker_id: Str,
  model_id: Str,
  wanted: Paging,
) -> Page<Summary> {
  now = Clock.now()
  database.read(request, state => {
    viewer = access.viewer_for(state, caller, maker_id)
    model = viewer.find(state.models, model_id)
    dossier = fleet.dossier(state, viewer, model_id)
    rows = state.certificates.all_with_key(it => it.model, viewer.key(model_id)).reversed()
    Page(rows.page(wanted.from, wanted.limit, ((_, id), stored) => {
      summary(id, viewer.open(stored), model, dossier, now)
    }))
  })
}

fn show(caller: SignedIn<Text>, request: Request, maker_id: Str, id: Str) -> CertificateView {
  now = Clock.now()
  database.read(request, state => {
    viewer = access.viewer_for(state, caller, maker_id)
    model_id = viewer.find(state.certificates, id).model_id
    view(state, viewer, id, fleet.dossier(state, viewer, model_id), now)
  })
}
