// params FOLDER COMMAND
must only panic explicitly

import cli
import io
import json
import ./blocks { Record }
import ./diagnosis { diagnose, fate }
import ./disk { Store }
import ./listing
import ./medium { Medium, Write }
import ./repair
import ./report { Status }
import ./schema { Group, Value }
import ./update
import ./upgrade
import ./voting { CopyId, Decision }

// Keeps three copies of every parameter, and votes among them.
data Options {
  folder: cli.File,  // holds schema.json and the three copies
  command: Command,
}

type Command =
  | boot   // choose each group's values, repair the copies and print the values
  | check  // print the values and what's wrong with the copies, and change nothing
  // boot, and then update one group, as in: set radar scale=1.02
  | set(group: Text, changes: Changes)
  // set one group from a file of what boot or check printed, as in: load radar tuesday.txt
  | load(group: Text, file: cli.File)
  // boot, and then carry the values over to a new schema, as in: upgrade v2.json altimeter=@radar
  | upgrade(new: cli.File, words: List<Text>)

type Changes = List<Text> where it.size > 0

Options is cli.Cli { folder as "FOLDER", command as "COMMAND" }

// Copies are only written by a repair or an update, and each of those goes by a decision on what
// this run read from that group's own slot.
claim never uses Medium except [repair.repair, repair.lift_hold, update.apply]
claim before repair.repair(decision) { was_read(decision) }
claim before repair.lift_hold(decision) { was_read(decision) }
claim before update.apply(decision, _, _) { was_read(decision) }

// A held group's copies are only given up for an update that has every one of its parameters.
claim before repair.lift_hold(decision) {
  any update.parse_changes(group, _) returned changes {
    group == decision.group and not changes.has(none)
  }
}

// Only `carry_over` replaces the schema.
claim never uses Store.switch_schema except [carry_over]

// These have their own claims about what they write, or else touch only the note or what an upgrade
// has left.
claim never uses files except [
  files.read,
  io.Folder.open_to_edit,
  io.Folder.lock,
  Store.write_in_place,
  Store.write_by_replacing,
  Store.settle,
  Store.finish_writing,
  Store.switch_schema,
  Store.conclude_upgrade,
]

spec fn was_read(decision: Decision) -> Bool {
  any Store.read(_, slot) returned readings {
    slot == decision.group.slot and readings == decision.readings
  }
}

// No command writes a copy or prints its output until every group has been reported on.
claim before repair.repair(_) { has_reported() }
claim before repair.lift_hold(_) { has_reported() }
claim before update.apply(_, _, _) { has_reported() }
claim before Store.switch_schema(_, _, _) { has_reported() }
claim before io.write_stdout(output) { output.is_empty() or has_reported() }

spec fn has_reported() -> Bool {
  any survey(_) returned surveyed {
    any print_report(lines) returned _ { lines == surveyed.report }
  }
}

fn print_report(lines: [Text]) {
  claim every line in lines {
    any io.print_error(printed) returned _ { printed == line }
  }

  for line in lines { io.print_error(line) }
}

// The report has the whole finding, which goes by this group's own copies and the note that was
// read.
spec fn has_finding(lines: [Text], decision: Decision, note: Write?) -> Bool {
  decision.choice is :stored(_, :unanimous) or any line in lines {
    report.is_finding(line, decision)
      and report.finding(decision, diagnose(decision.group.slot, decision.copies, note))
        is some(finding)
      and line == finding
  }
}

spec fn has_fate(lines: [Text], decision: Decision, note: Write?) -> Bool {
  if diagnose(decision.group.slot, decision.copies, note).interrupted_update is some(cut) {
    lines.has(report.interruption(decision.group, cut.generation, fate(decision, cut)))
  } else {
    true
  }
}

spec fn has_hold(lines: [Text], decision: Decision) -> Bool {
  if decision.held_by() is some(generation) {
    lines.has(report.hold(decision.group, generation))
  } else {
    true
  }
}

data Survey { decisions: List<Decision>, report: List<Text> }

// Decides each group, in the schema's order. The report has lines for any that isn't in perfect
// health, and for each file that failed.
fn survey(edit store: Store) -> Survey {
  claim result.decisions.size == store.groups.size and store.groups == old store.groups
  claim every i, decision in result.decisions {
    decision.group == store.groups[i] and was_read(decision)
  }

  claim every decision in result.decisions {
    has_finding(result.report, decision, old store.noted_write)
  }

  claim every decision in result.decisions {
    has_fate(result.report, decision, old store.noted_write)
  }

  claim every decision in result.decisions { has_hold(result.report, decision) }

  var decisions = List<Decision>(), lines = store.take_unreported()
  for group in copy store.groups {
    decision = voting.decide(group, store.read(group.slot))
    lines.append(store.take_unreported())
    diagnosis = diagnose(group.slot, decision.copies, store.noted_write)
    if diagnosis.interrupted_update is some(cut) {
      lines.push(report.interruption(group, cut.generation, fate(decision, cut)))
    }

    if report.finding(decision, diagnosis) is some(line) { lines.push(line) }
    if decision.held_by() is some(generation) { lines.push(report.hold(group, generation)) }
    decisions.push(decision)
  }

  Survey { decisions, report: lines }
}

fn repair_all(edit store: Store, decisions: [Decision]) {
  claim every decision in decisions {
    any repair.repair(given) returned _ { given == decision }
  }

  // Rebuilt groups go last. Their repair replaces a whole file, which by then shouldn't have the
  // last good copy of any other group, unless that one is held.
  for decision in decisions.sorted_by(each => each.choice is :stored(_, :rebuilt)) {
    repaired = with Medium = edit store { repair.repair(decision) }
    print_repairs(decision.group, repaired)
  }

  store.finish_writing()
}

fn print_repairs(group: Group, repaired: [CopyId]) {
  if not repaired.is_empty() { io.print_error(report.repairs(group, repaired)) }
}

// Every command that writes does this first. Returns the decisions from before the repair.
fn survey_and_repair(edit store: Store) -> List<Decision> {
  surveyed = survey(edit store)
  print_report(surveyed.report)
  repair_all(edit store, surveyed.decisions)
  surveyed.decisions
}

// What's left to print once the lock is released, so that a slow reader holds nobody up. `report`
// has all of a check's report, and the reasons why an upgrade was refused, of which there may be
// very many. Any other line of a report has been printed by then.
data Outcome { report: List<Text> = [], output: Text = "", status: Status }

// The output is the values of the groups that were surveyed, and any defaults give exit code 3.
spec fn tells_the_survey(outcome: Outcome) -> Bool {
  last survey(_) returned surveyed
    and outcome.output == surveyed.decisions.map(decision => report.values(decision)).join("")
    and (outcome.status.exit_code == 3)
      == any decision in surveyed.decisions { decision.choice is :defaults }
}

fn outcome_of(store: Store, decisions: [Decision], is_repaired: Bool) -> Outcome {
  Outcome {
    output: decisions.map(decision => report.values(decision)).join(""),
    status: report.status(decisions, not store.problems.is_empty(), is_repaired),
  }
}

fn check(path: Path) -> Outcome {
  claim never uses files except [files.read, io.Folder.lock]

  // It has the lock until it returns, so it mustn't print anything, or a slow reader would hold up
  // other runs. `lock` only logs that it's still waiting.
  claim never uses Stderr
  claim never uses Stdout
  claim never uses Console
  claim never uses Log except [io.Folder.lock]

  claim if succeeds { tells_the_survey(result) }
  claim if succeeds {
    last survey(_) returned surveyed and result.report == surveyed.report
  }

  var store = disk.open_to_read(path)
  surveyed = survey(edit store)
  var outcome = outcome_of(store, surveyed.decisions, is_repaired: false)
  if outcome.status is :healthy and store.has_unfinished_upgrade() {
    outcome.status = :needs_repair
  }

  Outcome { ..outcome, report: surveyed.report }
}

fn boot(path: Path) -> Outcome {
  claim if succeeds { tells_the_survey(result) }
  claim if succeeds {
    last survey(_) returned surveyed
      and any repair_all(_, decisions) returned _ { decisions == surveyed.decisions }
  }

  var store = disk.open_to_edit(path)
  decisions = survey_and_repair(edit store)
  outcome_of(store, decisions, is_repaired: true)
}

fn set(edit store: Store, group_name: Str, words: [Text]) -> Outcome {
  // However it ends, a file that has failed gives exit code 4.
  claim store.problems.is_empty() or result.status.exit_code == 4
  claim (last update_group(_, name, given) returned outcome
      and name == group_name
      and given == words
      and outcome == result)
    or (update_group failed _
      and result.output == ""
      and result.status.exit_code == if store.problems.is_empty() { 1 } else { 4 })

  update_group(edit store, group_name, words) catch reason {
    io.print_error(report.not_updated(reason))
    Outcome { status: if store.problems.is_empty() { :refused } else { :disk_failed } }
  }
}

fn update_group(edit store: Store, group_name: Str, words: [Text]) -> Outcome {
  // The group that's updated is the one that was named, and its changes are those that were given.
  claim before update.apply(decision, changes, _) {
    decision.group.name == group_name and any update.parse_changes(group, given) returned parsed {
      group == decision.group and given == words and parsed == changes
    }
  }

  claim update.apply.calls.size <= 1

  // No other group's hold is lifted, and the update is told of the hold that the survey found.
  claim before repair.lift_hold(decision) { decision.group.name == group_name }
  claim before update.apply(decision, _, held_by) {
    last survey(_) returned surveyed and any found in surveyed.decisions {
      found.group == decision.group and found.held_by() == held_by
    }
  }

  // It says that it stored the values just if all three copies have them, and only exits with 0 if
  // no file has failed either.
  claim if succeeds {
    last update.apply(_, _, _) returned stored
      and if stored is some(record) {
        result.output == "{group_name}: stored generation {record.generation}\n"
          and last Store.finish_writing(finished) returned _
          and result.status.exit_code == if finished.problems.is_empty() { 0 } else { 4 }
      } else {
        result.output == "" and result.status.exit_code == 4
      }
  }

  at = update.find_group(store.groups, group_name)
  group = store.groups[at]
  changes = update.parse_changes(group, words)
  decisions = survey_and_repair(edit store)
  stored = store_changes(edit store, decisions[at], changes)
  outcome_of_update(store, group, stored)
}

// Returns the record that all three copies now have, or none if a write failed. `found` is what the
// survey decided, before the repair.
fn store_changes(edit store: Store, found: Decision, changes: [Value?]) -> Record? {
  require changes.size == found.group.parameters.size

  held_by = found.held_by()
  if held_by is some(generation) { lift_hold(edit store, found, generation, changes) }

  // The copies are read again, to see what the repair really left.
  decision = voting.decide(found.group, store.read(found.group.slot))
  store.print_unreported()
  stored = with Medium = edit store { update.apply(decision, changes, held_by) }
  if stored is not none { store.finish_writing() }
  stored
}

// An update is only safe to cut off if it starts from copies that agree. So a held group is
// repaired after all, unless its update is going to be refused.
fn lift_hold(edit store: Store, found: Decision, held_by: u64, changes: [Value?]) {
  update.check_held(held_by, changes)
  repaired = with Medium = edit store { repair.lift_hold(found) }
  print_repairs(found.group, repaired)
}

fn outcome_of_update(store: Store, group: Group, stored: Record?) -> Outcome {
  record = stored else {
    io.print_error(report.failed_update)
    return Outcome { status: :disk_failed }
  }

  Outcome {
    output: report.stored(group, record),
    status: if store.problems.is_empty() { :healthy } else { :disk_failed },
  }
}

fn load(listing_path: Path, path: Path, group_name: Str) -> Outcome {
  // It's one `set` of the named group, with the words that FILE has for that group.
  claim set.calls.size <= 1
  claim before set(_, name, given) {
    name == group_name
      and last disk.read_input(from) returned had
      and from == listing_path
      and last listing.words_for(group, parsed) returned found
      and group == group_name
      and parsed == had
      and found == given
  }

  claim not set called or (succeeds and last set(_, _, _) returned outcome and outcome == result)

  // The store isn't opened until FILE has been read and accepted.
  claim before disk.open_to_edit(_) { listing.words_for returned _ }
  claim set called
    or fails
    or (listing.words_for failed _ and result.output == "" and result.status.exit_code == 1)

  // FILE is read before the lock is taken, since it may be a pipe from a boot of this same store.
  contents = disk.read_input(listing_path)
  words = listing.words_for(group_name, contents) catch reason {
    io.print_error(report.not_updated(reason))
    return Outcome { status: :refused }
  }

  var store = disk.open_to_edit(path)
  set(edit store, group_name, words)
}

fn upgrade_to(new_path: Path, path: Path, words: [Text]) -> Outcome {
  claim not carry_over called
    or (succeeds and last carry_over(_, _, _, _) returned outcome and outcome == result)
  claim carry_over called or fails or (result.output == "" and result.status.exit_code == 2)

  // The bytes that were read from NEW are the ones that were parsed, and are passed on as they are.
  claim before carry_over(_, contents, groups, given) {
    given == words
      and (any disk.read_input(_) returned had { had == contents })
      and any schema.parse(parsed) returned found { parsed == contents and found == groups }
  }

  // NEW is read before the lock is taken, since it may be a slow pipe.
  contents = disk.read_input(new_path)
  new_groups = schema.parse(contents) catch e {
    io.print_error("params: {new_path.display()}: {e}")
    return Outcome { status: :unusable }
  }

  var store = disk.open_to_edit(path)
  _ = survey_and_repair(edit store)
  carry_over(edit store, contents, new_groups, words)
}

fn carry_over(edit store: Store, contents: [u8], new_groups: [Group], words: [Text]) -> Outcome {
  proved require schema.have_own_slots(new_groups)

  // The switch goes by a plan for these words, made from what was read for each of the old groups.
  claim before Store.switch_schema(_, new_schema, slots) {
    new_schema == contents and any upgrade.plan(decisions, groups, given) returned planned {
      groups == new_groups
        and given == words
        and (any read_again(_) returned found { found == decisions })
        and slots == planned.slots(old store.groups)
    }
  }

  // The plan is printed just if the new schema is known to be in force, as it is for exit code 0.
  claim not Store.switch_schema returned some(:new_schema)
    or (last upgrade.plan(_, _, _) returned planned and result.output == report.upgraded(planned))
  claim Store.switch_schema returned some(:new_schema)
    or (result.output == "" and result.status.exit_code != 0)
  claim store.problems.is_empty() or result.status.exit_code == 4

  decisions = read_again(edit store)
  if not store.problems.is_empty() { return refuse_upgrade([:file_failed]) }

  plan = upgrade.plan(decisions, new_groups, words) catch e { return refuse_upgrade(e.reasons) }
  in_force = store.switch_schema(contents, plan.slots(store.groups))
  output = if in_force is some(:new_schema) { report.upgraded(plan) } else { "" }
  if in_force is some(:new_schema) and store.problems.is_empty() {
    return Outcome { output, status: :healthy }
  }

  io.print_error(report.failed_upgrade(in_force))
  Outcome { output, status: :disk_failed }
}

// Decides each group from what the repair really left.
fn read_again(edit store: Store) -> List<Decision> {
  claim result.size == store.groups.size and store.groups == old store.groups
  claim every i, decision in result { decision.group == store.groups[i] and was_read(decision) }

  var decisions = List<Decision>()
  for group in copy store.groups { decisions.push(voting.decide(group, store.read(group.slot))) }
  store.print_unreported()
  decisions
}

fn refuse_upgrade(reasons: [upgrade.Refusal]) -> Outcome {
  has_failed = reasons.any(reason => reason is :file_failed | :not_repaired(_))
  Outcome {
    report: reasons.map(reason => report.not_upgraded(reason)),
    status: if has_failed { :disk_failed } else { :refused },
  }
}

fn run(options: Options) -> Outcome {
  claim if succeeds {
    match options.command {
      :boot => last boot(_) returned outcome and outcome == result
      :check => last check(_) returned outcome and outcome == result
      :set(group, changes) => last set(_, name, words) returned outcome
        and name == group
        and words == changes
        and outcome == result
      :load(group, _) =>
        last load(_, _, name) returned outcome and name == group and outcome == result
      :upgrade(_, given) =>
        last upgrade_to(_, _, words) returned outcome and words == given and outcome == result
    }
  }

  path = options.folder.path()
  match options.command {
    :boot => boot(path)
    :check => check(path)
    :set(group, changes) => {
      var store = disk.open_to_edit(path)
      set(edit store, group, changes)
    }
    :load(group, file) => load(file.path(), path, group)
    :upgrade(new, words) => upgrade_to(new.path(), path, words)
  }
}

fn main() -> u8 {
  // A command's output is printed as it is, and its exit code stands unless the output was lost.
  claim not run returned _
    or (io.write_stdout failed _ and result == 5)
    or (last run(_) returned outcome
      and io.printed() == outcome.output.bytes
      and result == outcome.status.exit_code)

  options = cli.read<Options>("params") catch e { return cli.report(e) }
  outcome = run(options) catch e {
    code = Status.unusable.exit_code
    return match e {
      io.Error(reason) => io.report(code, "params: {reason}")
      json.Error(reason) => io.report(code, "params: schema.json: {reason}")
      schema.Duplicate(reason) => io.report(code, "params: schema.json: {reason}")
      disk.Undecided(undecided) => {
        print_report(undecided.report)
        code
      }
    }
  }

  print_report(outcome.report)
  io.write_stdout(outcome.output) catch e {
    return io.report(Status.output_lost.exit_code, "params: output was lost: {e}")
  }

  outcome.status.exit_code
}
