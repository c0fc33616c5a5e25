// Short ways for tests to write the worker's input and output. An outline is a list of reports,
// such as "A 0, B 2.5".
import ./listener { Network }

// Two quakes that overlap on the row, in the west at 0 s and in the east at 0.5 s.
pub const two_quakes = "A 0, F 0.5, B 2, E 2.5, C 4, D 4.5, D 6, C 6.5, E 8, B 8.5, A 10.5"

// The P reports of a quake in the west of `networks.two_waves`, at 10 s.
pub const four_p = "A 12, B 14, C 16, D 18"

// Returns the outline of quakes in the west of a line, a minute apart, at A, B, C and D.
pub fn west_quakes(first_origin: Int, count: Int = 1) -> Text {
  List
    .filled_by(count, n => first_origin + 60 * n)
    .map(origin => "A {origin}, B {origin + 2}, C {origin + 4}, D {origin + 6}")
    .join(",")
}

// Returns the outline of one station's reports, which are this many seconds apart.
pub fn series(station: Str, first: Int, count: Int, gap: Int) -> Text {
  List.filled_by(count, n => "{station} {first + gap * n}").join(",")
}

// Turns an outline into lines of input.
pub fn reports(outline: Str) -> Text {
  outline.split(',')
    .map(report => {
      words = report.words().list()
      "\{\"station\":\"{words[0]}\",\"time\":{words[1]}}\n"
    })
    .join("")
}

// Turns "QUAKE UPDATE EVIDENCE LOCATION ORIGIN" and outlines of both waves into a line of output.
pub fn update_line(head: Str, p_outline: Str, s_outline: Str = "") -> Text {
  [quake, update, evidence, location, origin] = head.words().list() else panic("it has five words")
  status = if update == "1" { "early" } else { "revised" }
  last = if s_outline.is_empty() { "" } else { ",\"s_reports\":{listed(s_outline)}" }
  "\{\"quake\":{quake},\"update\":{update},\"status\":\"{status}\",\"evidence\":{evidence},"
    + "\"location\":\"{location}\",\"origin\":{origin},\"reports\":{listed(p_outline)}{last}}"
}

// Turns an outline into an update's list of reports.
fn listed(outline: Str) -> Text {
  fields = outline.split(',').map(report => {
    words = report.words().list()
    "\"{words[0]}\":{listener.Seconds.read(words[1]) else panic("it's a time")}"
  })

  "\{{fields.join(",")}}"
}

// Returns the line that announces one of `west_quakes`.
pub fn west_warning(quake: Int, evidence: Int, origin: Int) -> Text {
  update_line("{quake} 1 {evidence} west {origin}.000", west_quakes(origin)) + "\n"
}

// Returns each quake that stands at the end, having checked the rules at every line.
pub fn standing(network: Network, sent: Str, output: Str) -> List<Text> {
  describe(listener.check_output(network, reports(sent), output))
}

pub fn describe(quakes: [listener.Heard]) -> List<Text> {
  quakes
    .map(quake => "{quake.location} {quake.origin} {quake.reports.keys().sorted().join("")}")
    .sorted()
}
