// The cases and the register as CSV files, for an auditor's working papers.
import browser
import csv
import icons { Icon }
import time { Date }
import ../../src/cases { Case }
import ../../src/exceptions { ListedException }
import ./case_parts { status_label, when_held }
import ./exception_parts { stage_label }
import ./pair_parts { risk_label }

pub view DownloadButton(...button) {
  <button type="button" ...><Icon name={icons.download}/>"Download as CSV"</button>
}

pub fn download_cases(cases: [Case]) {
  var sheet = csv.Writer.for_people(',')
  sheet.write_row([
    "Person", "Job title", "First duty", "Second duty", "When", "Risk", "Status", "Excepted until",
  ])
  for case in cases {
    sheet.write_row([
      case.holder.name,
      case.holder.job_title,
      case.forbidden.pair.first,
      case.forbidden.pair.second,
      when_held(case),
      risk_label(case.forbidden.concern.risk),
      status_label(case.excepted_until is not none),
      date_cell(case.excepted_until),
    ])
  }

  download("cases.csv", sheet)
}

pub fn download_exceptions(exceptions: [ListedException]) {
  var sheet = csv.Writer.for_people(',')
  sheet.write_row([
    "Person", "First duty", "Second duty", "Reason", "Recorded by", "Recorded on", "Last day",
    "Status", "Closed by", "Closed on",
  ])
  for exception in exceptions {
    sheet.write_row([
      exception.holder.name,
      exception.pair.first,
      exception.pair.second,
      exception.reason,
      exception.recorded_by,
      date_cell(exception.recorded_on),
      date_cell(exception.ends_on),
      stage_label(exception.stage),
      exception.closed?.by else "",
      date_cell(exception.closed?.on),
    ])
  }

  download("exceptions.csv", sheet)
}

fn date_cell(date: Date?) -> Text { date.map(day => "{day}") else "" }

// Without the byte-order mark, Excel garbles names that aren't ASCII.
fn download(name: Str, take sheet: csv.Writer) {
  Files.download(File(["\u{feff}{sheet.take_text()}"], name))
}
