// Parses the queries that README.md lists.
import time
import ./geometry { Bounds, Meters, Point }
import ./periods { Period, Schedule }

// That's over a year of five-minute periods.
const max_span_periods = 110_000

// Whole periods, from `from` up to but not including `until`.
pub data Span { from: Period, until: Period, periods: Size }

pub type Query =
  | links
  | gauges
  | grid(Moment?)
  | total(Span)
  | series(Point, Span)
  | area(Bounds, Span)

// The client gets "ERR" and the case's name.
pub type Refusal =
  | unknown  // It isn't a query.
  | bad      // An argument is missing or malformed.
  | span     // The times aren't boundaries of periods, or are out of order.
  | long     // The span has too many periods.
  | outside  // The point, or an edge of the box, is outside the grid.
  | empty    // The box holds no cell's center.
  | missing  // Nothing has been published for that time.

pub fn parse(line: [u8], schedule: Schedule) -> Query fails Refusal {
  match (line.utf8() else fail :unknown).words().list() {
    ["LINKS"] => :links
    ["GAUGES"] => :gauges
    ["GRID"] => :grid(none)
    ["GRID", moment] => :grid(parse_time(moment))
    ["TOTAL", from, until] => :total(parse_span(from, until, schedule))
    ["SERIES", x, y, from, until] => {
      :series(Point { x: parse_meters(x), y: parse_meters(y) }, parse_span(from, until, schedule))
    }
    ["AREA", west, south, east, north, from, until] => {
      bounds = Bounds {
        west: parse_meters(west),
        south: parse_meters(south),
        east: parse_meters(east),
        north: parse_meters(north),
      }

      :area(bounds, parse_span(from, until, schedule))
    }
    ["LINKS" | "GAUGES" | "GRID" | "TOTAL" | "SERIES" | "AREA", ..] => fail :bad
    else => fail :unknown
  }
}

fn parse_time(word: Str) -> Moment fails Refusal { time.parse(word) else fail :bad }

fn parse_meters(word: Str) -> Meters fails Refusal {
  Meters.of(word.to_int() else fail :bad) else fail :outside
}

fn parse_span(from_word: Str, until_word: Str, schedule: Schedule) -> Span fails Refusal {
  from = parse_time(from_word)
  until = parse_time(until_word)
  if from >= until or schedule.period_of(from) != from or schedule.period_of(until) != until {
    fail :span
  }

  periods = (until - from).seconds() / schedule.period_seconds
  if periods > max_span_periods { fail :long }
  Span { from, until, periods }
}
