import ./samples { east, exact, row_criteria }

fn parsed(line: Str) -> Text {
  report = parse_report(row_criteria().times, line) catch e { return e.message }
  "{report.station} at {report.time}"
}

test parsed {
  `{"station":"C","time":12.3456}`         => "2 at 12346"
  `{"time":-3,"station":"A","peak":0.2}`   => "0 at -3000"
  `{"station":"Z\n","time":1}`             => `station "Z\n" isn't in the table`
  `{"station":"A","time":1000000000000.1}` => "the time is over 10^12 seconds from zero"
}

test "a report reads back to the millisecond" (time: millis.Time) {
  report = Report { station: 3, time }
  expect parse_report(row_criteria().times, format_report(row_criteria().times, report)) == report
}

test "a line that isn't a report is refused" {
  line =
    each("A 12", `{"station":"A"}`, `{"station":"A","time":"1"}`, `{"station":"A","time":1e999}`)
  expect parse_report(row_criteria().times, line) fails BadReport { .. }
}

test "an estimate lists its reports in the order that shaking began" {
  update = Update { quake: 7, number: 1, evidence: 30, estimate: exact(east, -1500, [3, 4, 5]) }
  expect format_update(row_criteria().times, update)
    == `{"quake":7,"update":1,"status":"early","evidence":30,"location":"east","origin":-1.500,`
      + `"reports":{"F":-1.500,"E":0.500,"D":2.500}}`
      + "\n"
  expect format_update(row_criteria().times, Update { ..update, number: 2 }).contains(`"revised"`)
}

test "an update lists its S reports last, in the same form and order as its P reports" {
  update = Update { quake: 7, number: 1, evidence: 30, estimate: exact(east, 0, [3, 4, 5], [2, 4]) }
  expect format_update(row_criteria().times, update).ends_with(
    `"reports":{"F":0.000,"E":2.000,"D":4.000},"s_reports":{"E":3.500,"C":10.500}}` + "\n"
  )
}

test "a withdrawal has no estimate" {
  expect format_update(row_criteria().times, Update {
    quake: 7,
    number: 3,
    evidence: 31,
    estimate: none,
  }) == `{"quake":7,"update":3,"status":"withdrawn","evidence":31}` + "\n"
}
