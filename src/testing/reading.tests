// Tries the real reader on a chart.
import ../chart
import ../lines { Rejected }

// Returns none if the chart is accepted.
pub fn rejection(text: Str) -> Rejected? {
  _ = chart.read(text) catch e { return e }
  none
}

// Gives the same answer as text: "accepted", or the message after its place, if it has one.
pub fn verdict(lines: [Str]) -> Text {
  rejected = rejection(lines.join("\n")) else return "accepted"
  place = rejected.place else return rejected.message
  "{place.line}:{place.column}: {rejected.message}"
}
