// twofaced SCENARIO [OPTIONS]
//
// Exits with 0 if no fork was found, 1 if one was, 2 for a mistake in the options or scenario, and
// 101 if the report couldn't be written.
import cli
import io
import system
import ./deadline { Deadline }
import ./exposure { Watch }
import ./findings
import ./log { Checkpoint }
import ./network { Conditions, Percent, Round }
import ./report
import ./scenario { Scenario }
import ./simulation { Simulation }
import ./tally { Quorum }
import ./trace { Tracer }

// Simulates witnesses who gossip about a build log, and reports any fork that they prove.
data Options {
  file: cli.FileOrDash,  // the witnesses, the log's histories, and what happens when
  loss: Percent = 20,    // the share of messages that are lost
  delay: Round = 2,      // the most rounds that a message takes
  quorum: Quorum?,       // how many witnesses it takes to corroborate (default: a majority)
  rounds: Round?,        // when to stop (default: the last event + 1000 + n log n, or longer)
  seed: Int = 1,         // another seed gives other partners, losses and delays
  trace: Bool,           // print each change in what a witness endorses or can prove
  exposure: Bool,        // report who trusted a forked entry, how far, and for how long
}

Options is cli.Cli {
  file as "SCENARIO", loss as "--loss PERCENT", delay as "--delay ROUNDS"
}

type BadInput { message: Text }

fn read_scenario(file: cli.FileOrDash) -> Scenario {
  bytes = io.reader_or_stdin(file.path()).read_all() catch e { fail BadInput { message: "{e}" } }
  text = bytes.utf8() else fail BadInput { message: "the scenario isn't UTF-8" }
  scenario.parse(text) catch problem { fail BadInput { message: "{problem}" } }
}

fn choose_quorum(chosen: Quorum?, count: Size) -> Quorum {
  quorum = chosen else tally.majority_of(count)
  if quorum > count {
    fail BadInput {
      message: "--quorum is {quorum}, but the scenario has only {count.with_noun("witness", "witnesses")}",
    }
  }

  quorum
}

// Plays the scenario to its end, and prints the trace if that was asked for.
fn play(story: Scenario, options: Options, quorum: Quorum) -> (Simulation, Watch) {
  claim result.0.witnesses.size == story.witnesses.size
  claim every whole: Checkpoint {
    if scenario.shows_only(story.events, whole) { result.0.is_calm(whole) }
  }

  var deadline = Deadline(story, options.rounds)

  // Only a default run is extended, and its deadline is already after the last event. So the log
  // shows nothing in an extension that the watch could miss.
  var watch: Watch = if options.exposure {
    Watch.start(story, deadline.last_round, quorum)
  } else {
    :not_asked
  }

  conditions = Conditions { loss: options.loss, max_delay: options.delay }
  var world = Simulation.new(story, conditions, options.seed, cached_quorum: watch.quorum())
  var tracer = Tracer.new(story, world)
  while deadline.allows_another_round(world, quorum) {
    world.play_round()
    watch.observe(world)
    if options.trace {
      for line in tracer.changes(world) { Console.print(line) }
    }
  }

  if options.trace { Console.print("") }
  (world, watch)
}

// Returns whether a fork was found.
fn run(options: Options) -> Bool {
  // The report uses the user's quorum, or else more than half of the witnesses.
  claim before report.render(_, reported, needed, _) {
    if options.quorum is some(chosen) {
      needed == chosen
    } else {
      2 * needed > reported.witnesses.size
    }
  }

  // The exit code agrees with the report, even if those who hold a proof are all absent.
  claim if succeeds {
    any report.render(_, reported, _, _) returned _ {
      result == any witness in reported.witnesses { not witness.evidence.held.is_empty() }
    }
  }

  // An honest log is never accused, whatever the options.
  claim if succeeds and result {
    any read_scenario returned parsed {
      every whole: Checkpoint { not scenario.shows_only(parsed.events, whole) }
    }
  }

  story = read_scenario(options.file)
  quorum = choose_quorum(options.quorum, story.witnesses.size)
  (world, watch) = play(story, options, quorum)
  Console.print(report.render(story, world, quorum, watch).trim_end())
  findings.best_proof(world.witnesses) is not none
}

fn main() -> u8 {
  // Whoever gets 0 or 1 from a run has all of its report.
  claim if result <= 1 {
    after run(_) returned _ { last Stdout.flush returned :done }
  }

  claim before Console.print(_) { Stdout.flush never called }

  options = cli.read<Options>("twofaced") catch e { return cli.report(e) }
  has_fork = run(options) catch e {
    return io.report(2, "twofaced: {system.unquoted_line(e.message)}")
  }

  if Stdout.flush() is :failed(_) {
    return io.report(101, "The program couldn't write its standard output.")
  }

  if has_fork { 1 } else { 0 }
}
