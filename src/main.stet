// params FOLDER COMMAND
import cli
import io
import json
import ./disk { Store }
import ./medium { Medium }
import ./repair
import ./report { Status }
import ./schema
import ./voting { Decision }

// Keeps three copies of every parameter, and votes among them.
data Options {
  folder: cli.File,  // holds schema.json and the three copies
  command: Command,
}

type Command =
  | boot   // choose each group's values, repair the copies and print the values
  | check  // print the values and what's wrong with the copies, and change nothing

Options is cli.Cli { folder as "FOLDER", command as "COMMAND" }

// Decides each group, in the schema's order, and reports any that isn't in perfect health.
fn survey(edit store: Store) -> List<Decision> {
  var decisions = List<Decision>()
  for group in copy store.groups {
    decision = voting.decide(group, store.read(group.slot))
    if report.finding(group, decision) is some(line) { io.print_error(line) }
    decisions.push(decision)
  }

  decisions
}

fn repair_all(edit store: Store, decisions: [Decision]) {
  // Rebuilt groups go last. Their repair replaces a whole file, which by then shouldn't have the
  // last good copy of any other group.
  order = List
    .filled_by(decisions.size, i => i)
    .sorted_by(i => decisions[i].choice is :stored(_, :rebuilt))
  for i in order {
    :stored(record, _) = decisions[i].choice else continue
    group = store.groups[i]
    repaired = with Medium = edit store { repair.repair(group.slot, decisions[i].copies, record) }
    if not repaired.is_empty() { io.print_error(report.repairs(group, repaired)) }
  }

  store.finish_writing()
}

// The values are printed after the lock is released, so that a slow reader holds nobody up.
data Outcome { values: Text = "", status: Status }

fn outcome_of(store: Store, decisions: [Decision], is_repaired: Bool) -> Outcome {
  var values = ""
  for i, group in store.groups { values.add(report.values(group, decisions[i].choice)) }
  Outcome { values, status: report.status(decisions, not store.problems.is_empty(), is_repaired) }
}

fn check(path: Path) -> Outcome {
  var store = disk.open_to_read(path)
  decisions = survey(edit store)
  outcome_of(store, decisions, is_repaired: false)
}

fn boot(path: Path) -> Outcome {
  var store = disk.open_to_edit(path)
  decisions = survey(edit store)
  repair_all(edit store, decisions)
  outcome_of(store, decisions, is_repaired: true)
}

fn run(options: Options) -> Outcome {
  path = options.folder.path()
  match options.command {
    :boot => boot(path)
    :check => check(path)
  }
}

fn main() -> u8 {
  options = cli.read<Options>("params") catch e { return cli.report(e) }
  outcome = run(options) catch e {
    return match e {
      io.Error(reason) => io.report(2, "params: {reason}")
      json.Error(reason) => io.report(2, "params: schema.json: {reason}")
      schema.Duplicate(reason) => io.report(2, "params: schema.json: {reason}")
    }
  }

  io.write_stdout(outcome.values) catch e { return io.report(5, "params: output was lost: {e}") }
  outcome.status.exit_code
}
