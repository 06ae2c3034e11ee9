// Team members report progress on their tasks.
import error
import json { Json }
import server/db { Tx }
import server/http
import server/verbs { Verbs }
import ../access { Bearer, Editor }
import ../core/calendar { day_of }
import ../core/reports { DaysLeft, Refusal, Report }
import ../fields { PlanDate }
import ../forecast
import ../linked
import ../moves { Moves }
import ../recorded { Recorded }

pub fn add_routes(edit router: http.Router<Bearer>) {
  router.change("POST /tasks/:id/progress", report_progress)
}

data SentReport { started_on: PlanDate?, finished_on: PlanDate?, days_left: DaysLeft? }

// A null might be meant to clear an actual date, so it's refused and not ignored.
SentReport is Json { null_is_none = false }

fn report_progress(editor: Editor, edit tx: Tx, id: Int, sent: SentReport) -> Moves {
  reporter = editor.as_reporter(edit tx, id)
  before = forecast.load(edit tx, [reporter.project_id])
  report = Report {
    started_on: sent.started_on.map(date => day_of(date)),
    finished_on: sent.finished_on.map(date => day_of(date)),
    days_left: sent.days_left,
  }

  progress = reports.apply(before.task(id), report, before.plan.today) catch refusal {
    fail explained(refusal)
  }

  tx.must_change(reporter.record(Recorded.of(progress)))

  // A report says what's happening, so no limit can refuse it.
  after = forecast.of(linked.load(edit tx, before.project_ids), before.plan.today)
  moves.between(before, after)
}

fn explained(refusal: Refusal) -> error.Error {
  reason: error.Sentence = match refusal {
    :actual_date_recorded => "another date has been recorded, and an actual date never moves"
    :in_the_future => "an actual date can't be after today"
    :not_started => "the task needs a started_on first"
    :finish_before_start => "a task can't finish before it started"
    :nothing_left => "a finished task has no days left"
    :milestone_only_finishes => "a milestone only takes a finished_on"
  }

  error.conflict(reason, code: "{refusal}")
}
