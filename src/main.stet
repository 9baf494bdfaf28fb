// busreplay RECORDING TOLERANCES --fakes LOG [--drift]
// busreplay RECORDING TOLERANCES --bus HOST:PORT [--timeout 10s] [--drift]
import cli
import error
import io
import settings
import system
import ./bus { Bus }
import ./fakes { Fakes }
import ./lines { BadLine }
import ./pages { Page }
import ./passphrases { Detector, Passphrase }
import ./recording { Step }
import ./replay
import ./report
import ./tcp_bus { TcpBus }
import ./tolerances { Tolerances }
import ./verdict

// Nothing can send a step without keeping the rules that `replay.run` proves.
claim never uses Bus except [replay.run]
claim never uses network except [TcpBus.connect, replay.run]

// Nothing that the report quotes has a passphrase in it, from the recording or the fakes' log.
claim before Page.quote(_, text) {
  every recording.parse(_) returned steps {
    every step in steps {
      if step.request is :unlock(passphrase) { not passphrases.appears_in(passphrase, text) }
    }
  }
}

// Nor can a passphrase escape that rule by going out in an ordinary command, after the name UNLOCK.
claim before Bus.command(_, _, text) { not recording.has_room_for_passphrase(text) }

// The report is all that's printed, apart from the usage and a Failure.
claim before io.write_stdout(printed) {
  last report.write returned page and printed == page.text.bytes
}

claim before cli.report(_) { io.read never called }
claim never uses Stdout except [io.write_stdout, cli.read, cli.report]
claim never uses Log except [report_failure, cli.read, cli.report]

// Replays a recorded session against fake instruments, and reports each reply that doesn't match.
data Options {
  recording: cli.File,
  tolerances: cli.File,
  fakes: cli.File?,        // use built-in fakes, which answer as this log does
  bus: settings.Peer?,     // use the controller or simulator at this address
  timeout: Timeout = 10s,  // how long to wait for each reply from --bus
  drift: Bool,             // say how far off each mismatched number is
} where (fakes is none) != (bus is none), "give either --fakes or --bus"

type Timeout = Duration where it > 0s, "must be more than 0s"

Options is cli.Cli {
  recording as "RECORDING",
  tolerances as "TOLERANCES",
  fakes as "--fakes LOG",
  bus as "--bus HOST:PORT"
}

// No failure holds any text from a file or a reply, so none can hold a passphrase.
type Failure =
  | unreadable(file: Literal, reason: system.FsError)
  | bad_line(file: Literal, BadLine)
  | no_steps
  | unreachable(error.Error)
  | output_lost

fn load<T: Owned>(role: Literal, file: cli.File, parse: fn([u8]) -> T fails BadLine) -> T {
  contents = io.read(file.path()) catch e { fail Failure.unreadable(role, e.reason) }
  parse(contents) catch bad { fail Failure.bad_line(role, bad) }
}

fn parse_session(contents: [u8]) -> List<Step> {
  steps = recording.parse(contents)
  recording.check_unlocks_come_first(steps)
  steps
}

fn note_passphrases(edit detector: Detector, steps: [Step]) {
  claim every step in steps {
    if step.request is :unlock(passphrase) { detector.knows(passphrase) }
  }

  claim every known: Passphrase {
    if (old detector).knows(known) { detector.knows(known) }
  }

  for step in steps {
    if step.request is :unlock(passphrase) { detector.add(passphrase) }
  }
}

spec fn was_read(file: cli.File, contents: [u8]) -> Bool {
  any io.read(path, _) returned bytes { path == file.path() and bytes == contents }
}

fn run(options: Options) -> verdict.Outcome {
  // Each stage works on what the user gave, or on what the stage before it returned.
  claim before replay.run(steps) {
    replay.run never called and any recording.parse(contents) returned parsed {
      was_read(options.recording, contents) and identical(parsed, steps)
    }
  }

  claim before Fakes.new(log) {
    options.fakes is some(file) and any recording.parse(contents) returned parsed {
      was_read(file, contents) and identical(parsed, log)
    }
  }

  claim before TcpBus.connect(address, timeout) {
    options.bus is some(given) and identical(given, address) and timeout == options.timeout
  }

  claim before verdict.judge(steps, transcript, tolerances) {
    (any replay.run(sent) returned received {
      identical(sent, steps) and identical(received, transcript)
    })
      and any Tolerances.parse(contents) returned parsed {
        was_read(options.tolerances, contents) and identical(parsed, tolerances)
      }
  }

  claim before report.write(judged, steps, tolerances, _, _, _) {
    any verdict.judge(judged_steps, _, limits) returned found {
      identical(found, judged) and identical(judged_steps, steps) and identical(limits, tolerances)
    }
  }

  claim before report.write(_, _, _, _, shows_drift, _) { shows_drift == options.drift }

  // The repeats are those that the fakes counted once the replay was over, and a bus has none.
  claim before Fakes.repeats(_) { replay.run returned _ }
  claim before report.write(_, _, _, _, _, repeats) {
    if options.bus is none { Fakes.repeats returned repeats } else { repeats == 0 }
  }

  claim if succeeds {
    io.write_stdout returned _ and last verdict.judge returned judged and result == judged.outcome()
  }

  // An Error could hold any text, so the only one that's passed on is the connection's own.
  claim if fails Failure.unreachable(passed_on) {
    any TcpBus.connect failed e { identical(e, passed_on) }
  }

  claim if fails and replay.run called { fails Failure.output_lost }

  steps = load("the recording", options.recording, parse_session)
  if steps.is_empty() { fail Failure.no_steps }
  tolerances = load("the tolerance file", options.tolerances, Tolerances.parse)

  var detector = Detector.new()
  note_passphrases(edit detector, steps)
  (transcript, repeats) = if options.bus is some(address) {
    connected = TcpBus.connect(address, options.timeout) catch e { fail Failure.unreachable(e) }
    with Bus = take connected { (replay.run(steps), 0) }
  } else {
    file = options.fakes else panic("Options has either --fakes or --bus")
    log = load("the fakes' log", file, recording.parse)
    note_passphrases(edit detector, log)
    var instruments = Fakes.new(log)
    answers = with Bus = edit instruments { replay.run(steps) }
    (answers, instruments.repeats())
  }

  judged = verdict.judge(steps, transcript, tolerances)
  page = report.write(judged, steps, tolerances, detector, options.drift, repeats)
  io.write_stdout(page.text) catch _ { fail Failure.output_lost }
  judged.outcome()
}

fn report_failure(failure: Failure) -> u8 {
  match failure {
    :unreadable(file, reason) => io.report(2, "busreplay: can't read {file}: {reason}")
    :bad_line(file, bad) => io.report(2, "busreplay: line {bad.number} of {file}: {bad.problem}")
    :no_steps => io.report(2, "busreplay: the recording has no steps")
    :unreachable(e) => io.report(2, "busreplay: can't reach the bus: {e}")
    :output_lost => io.report(4, "busreplay: the report couldn't be written")
  }
}

fn main() -> u8 {
  // Unless it only printed its usage, the exit code tells how the one replay went.
  claim cli.report called or (result == 0) == (run returned :matched)
  claim cli.report called or (result == 1) == (run returned :mismatched)
  claim cli.report called or (result == 3) == (run returned :stopped)
  claim run.calls.size <= 1
  claim if result == 2 { replay.run never called }
  claim never uses replay.run except [run]

  options = cli.read<Options>("busreplay") catch e { return cli.report(e) }
  outcome = run(options) catch failure { return report_failure(failure) }
  outcome.exit_code
}
