// junctions [--trim METERS] [--reverse] MAP TRACE
//
// Prints the junction card of a recorded ride, and how the new match compares with the old one.
import cli
import io
import json
import system
import ./cards { Card }
import ./geo { meter }
import ./geojson
import ./gpx
import ./network { Network, StrayJunction }
import ./report
import ./reversal { NoWayBack }
import ./rides { Ride }
import ./samples { Sample, WrongAnswer }
import ./scores { Match }
import ./trimming { Trimmed }

type TrimMeters = Int where 1 <= it <= 10_000

// Turns a ride's GPX trace into a card of the numbered junctions to follow, on a GeoJSON map.
data Options {
  map: cli.File,
  trace: cli.File,
  trim: TrimMeters?,  // make a card for guests, without loops and gaps of up to METERS
  is_reversed: Bool,  // make the card from the finish to the start
}

Options is cli.Cli {
  map as "MAP", trace as "TRACE", trim as "--trim METERS", is_reversed as "--reverse"
}

// The ways that a run can fail. Each one holds the message for the user.
type Failure = old_module(Text) | bad_input(Text) | lost_output(Text)

fn read_file(file: cli.File) -> List<u8> {
  io.read(file.path()) catch e { fail Failure.bad_input("{e.unquoted()}") }
}

fn read_map(file: cli.File) -> Network {
  source = read_file(file)
  geojson.read_map(source) catch e {
    fail Failure.bad_input(match e {
      json.Error(reason) => "{file.text()}: {reason}"
      StrayJunction { number, point } =>
        "{file.text()}: junction {number} at {point.text()} isn't a point of any path"
    })
  }
}

fn read_samples(file: cli.File, network: Network) -> List<Sample> {
  source = read_file(file)
  trace = gpx.read_trace(source) catch e { fail Failure.bad_input("{file.text()}: {e}") }
  samples.of_trace(network, trace) catch e {
    fail Failure.old_module(match e {
      WrongAnswer(_) => "the Python module's answer doesn't fit the map and the trace"
      NoAnswer(_) => "the Python module didn't answer"
    })
  }
}

// The card as it's printed, with the list of what was left out if it's trimmed.
fn card_for(options: Options, map: Network, matched: Ride) -> Text {
  proved require matched.is_on(map)
  claim if not options.is_reversed { succeeds and reversal.of_trimmed never called }

  trimmed = if options.trim is some(meters) {
    Trimmed(map, matched, meters * meter)
  } else {
    Trimmed { ride: matched, left_out: [] }
  }

  Trimmed { ride, left_out } = if options.is_reversed {
    reversal.of_trimmed(map, trimmed)
  } else {
    trimmed
  }

  card = report.of_card(map, Card(map, ride))
  if options.trim is none { card } else { "{card}\n{report.of_left_out(map, left_out)}" }
}

fn run(options: Options) {
  map = read_map(options.map)
  trace = read_samples(options.trace, map)
  old_match = Match(:nearest_path, map, trace)
  new_match = Match(:most_likely, map, trace)
  card = card_for(options, map, new_match.ride) catch NoWayBack { parts } {
    fail Failure.bad_input(report.of_one_way_parts(map, parts))
  }

  scores = report.of_scores(old_match.score, new_match.score)
  io.write_stdout("{card}\n{scores}") catch e {
    fail Failure.lost_output("the output is incomplete: {e.text()}")
  }
}

// Prints the message on standard error, with any control characters escaped, and returns the code.
fn report_error(exit_code: u8, message: Str) -> u8 {
  io.report(exit_code, "junctions: {system.unquoted_line(message)}")
}

fn main() -> u8 {
  options = cli.read<Options>("junctions") catch e { return cli.report(e) }
  run(options) catch failure {
    return match failure {
      :old_module(message) => report_error(1, message)
      :bad_input(message) => report_error(2, message)
      :lost_output(message) => report_error(3, message)
    }
  }

  0
}
