// Brings a group's copies back into agreement, in an order that's safe to cut off at any point.
import ./blocks { Record }
import ./medium { Medium, Write }
import ./voting { Condition, CopyId, Copies, Decision, copy_ids }

// How much would be lost by overwriting a copy.
fn strength(condition: Condition) -> (Int, u64) {
  match condition {
    :blank => (0, 0)
    :damaged => (1, 0)
    :other_layout => (2, 0)
    :out_of_range(record) => (3, record.generation)
    :good(record) => (4, record.generation)
    :unreadable => (5, 0)
  }
}

// A bad copy is weaker than any good one, and an older good copy is weaker than a newer one.
pub proof fn what_is_weaker(condition: Condition, other: Record) {
  require condition is not :unreadable
  require if condition is :good(record) { record.generation < other.generation }

  claim strength(condition) < strength(:good(other))
}

fn weakest_first(copies: Copies) -> List<CopyId> {
  claim result.size == 3 and every id in 0..3 { result.has(id) }
  claim every j in 0..3 {
    every i in 0..j {
      result[i] != result[j] and strength(copies[result[i]]) <= strength(copies[result[j]])
    }
  }

  // The proof of `spread` is quicker if this is a List.
  ids: List<CopyId> = copy_ids[..]
  ids.sorted_by(id => strength(copies[id]))
}

// Some other copy has the chosen record on disk.
spec fn is_in_another_copy(copies: Copies, chosen: Record, id: CopyId) -> Bool {
  (any other in 0..3 { other != id and copies[other] == :good(chosen) })
    or any Medium.replace(other, _) returned :stored { other.id != id }
}

spec fn only_weaker_were_written(copies: Copies, id: CopyId) -> Bool {
  (every Medium.overwrite(earlier, _) returned _ {
    strength(copies[earlier.id]) <= strength(copies[id])
  })
    and every Medium.replace(earlier, _) returned _ {
      strength(copies[earlier.id]) <= strength(copies[id])
    }
}

// What the writes so far may have left in one copy. An overwrite that failed may have left
// anything. A replacement that failed, or is `pending`, leaves the old block or the new one.
spec fn may_be_left(
  before: Decision,
  after: Decision,
  chosen: Record,
  id: CopyId,
  pending: Bool,
) -> Bool {
  if was_stored(id) {
    after.copies[id] == :good(chosen)
  } else if any Medium.overwrite(write, _) returned _ { write.id == id } {
    true
  } else if pending or any Medium.replace(write, _) returned _ { write.id == id } {
    after.readings[id] == before.readings[id] or after.copies[id] == :good(chosen)
  } else {
    after.readings[id] == before.readings[id]
  }
}

spec fn was_stored(id: CopyId) -> Bool {
  (any Medium.overwrite(write, _) returned :stored { write.id == id })
    or any Medium.replace(write, _) returned :stored { write.id == id }
}

spec fn every_write_worked() -> Bool {
  (every Medium.overwrite(_, _) returned outcome { outcome is :stored })
    and every Medium.replace(_, _) returned outcome { outcome is :stored }
}

// If the power failed now, the next boot would choose the same record. The `torn` copy is being
// overwritten, and may hold anything.
spec fn is_safe_to_stop(
  before: Decision,
  chosen: Record,
  torn: CopyId?,
  replacing: CopyId?,
) -> Bool {
  every after: Decision {
    if after.group == before.group
        and voting.has_no_fluke(before, after.readings, chosen)
        and every id in 0..3 {
          torn == id or may_be_left(before, after, chosen, id, replacing == id)
        } {
      after.choice is :stored(record, _) and record == chosen
    }
  }
}

// Overwriting this copy would lose values that only a range rules out, though they're newer than
// the chosen ones and no two good copies outvote them.
spec fn would_lose_newer_values(decision: Decision, id: CopyId) -> Bool {
  decision.copies[id] is :out_of_range(had) and match decision.choice {
    :stored(chosen, _) =>
      had.generation > chosen.generation and decision.copies.count_of(:good(chosen)) < 2
    :defaults => true
  }
}

// Writes the chosen record to each copy that lacks it, and returns those that were repaired. A
// failure doesn't stop the others from being tried.
pub fn repair(decision: Decision) -> List<CopyId> {
  // Nothing is written for a group that has its defaults, or is held.
  claim before spread(given, _) { given == decision }
  claim spread.calls.size <= 1
  claim if decision.choice is :stored(_, _) and decision.held_by() is none {
    any spread(_, _) returned repaired { result == repaired }
  } else {
    spread never called
  }

  claim before Medium.overwrite(write, _) { not would_lose_newer_values(decision, write.id) }
  claim before Medium.replace(write, _) { not would_lose_newer_values(decision, write.id) }
  claim never uses Medium except [spread]

  :stored(chosen, _) = decision.choice else return []
  if decision.held_by() is not none { return [] }
  spread(decision, chosen)
}

// Repairs a group even though it's held. This loses its newer values, so it's only for an update
// that replaces them all.
pub fn lift_hold(decision: Decision) -> List<CopyId> {
  claim before spread(given, _) { given == decision }
  claim spread.calls.size <= 1
  claim never uses Medium except [spread]

  :stored(chosen, _) = decision.choice else return []
  spread(decision, chosen)
}

fn spread(decision: Decision, chosen: Record) -> List<CopyId> {
  proved require decision.choice is :stored(record, _) and record == chosen

  // Wherever it's cut off, and whichever writes fail, the same record is chosen again.
  claim before Medium.overwrite(write, _) { is_safe_to_stop(decision, chosen, write.id, none) }
  claim before Medium.replace(write, _) { is_safe_to_stop(decision, chosen, none, write.id) }
  claim is_safe_to_stop(decision, chosen, none, none)

  // Every copy that lacks the record gets it, unless one is unreadable or a write fails. If a vote
  // has beaten three good copies, which takes a chance checksum, none of them is displaced.
  claim if every_write_worked()
      and not decision.copies.has(:unreadable)
      and (decision.copies.has(:good(chosen))
        or not decision.copies.all(each => each is :good(_))) {
    every id in 0..3 { decision.copies[id] == :good(chosen) or was_stored(id) }
  }

  claim every id in 0..3 { result.has(id) == was_stored(id) }

  // Only the chosen record is written, and never over a copy that has it. Replacing a file isn't
  // allowed to displace any good copy.
  claim before Medium.overwrite(write, block) {
    write.slot == decision.group.slot
      and blocks.holds(block, chosen)
      and decision.copies[write.id] != :good(chosen)
  }

  claim before Medium.replace(write, block) {
    write.slot == decision.group.slot
      and blocks.holds(block, chosen)
      and decision.copies[write.id] is not :good(_)
  }

  claim if decision.copies.has(:unreadable) {
    Medium.overwrite never called and Medium.replace never called
  }

  // A write that could be torn is only made while another copy has the chosen record.
  claim before Medium.overwrite(write, _) { is_in_another_copy(decision.copies, chosen, write.id) }

  // No copy is written after a stronger one.
  claim before Medium.overwrite(write, _) { only_weaker_were_written(decision.copies, write.id) }
  claim before Medium.replace(write, _) { only_weaker_were_written(decision.copies, write.id) }

  copies = decision.copies

  // An unreadable copy may be the only one with the latest update. Even if it were left alone,
  // making the other two agree would outvote it once it could be read again.
  if copies.has(:unreadable) { return [] }

  block = blocks.encode(chosen)
  is_on_disk = copies.has(:good(chosen))
  order = weakest_first(copies)
  var repaired = List<CopyId>()
  for at, id in order {
    invariant every Medium.overwrite(earlier, _) returned _ { order[..at].has(earlier.id) }
    invariant every Medium.replace(earlier, _) returned _ { order[..at].has(earlier.id) }
    invariant every other in 0..3 { repaired.has(other) == was_stored(other) }
    invariant every Medium.overwrite(earlier, _) returned _ { copies[earlier.id] != :good(chosen) }
    invariant every Medium.replace(earlier, _) returned _ { copies[earlier.id] != :good(chosen) }
    invariant is_on_disk or not repaired.is_empty() or Medium.overwrite never called
    invariant if every_write_worked() and (is_on_disk or not copies.all(each => each is :good(_))) {
      (at == 0 or is_on_disk or not repaired.is_empty())
        and every done in order[..at] { copies[done] == :good(chosen) or repaired.has(done) }
    }

    if copies[id] is :good(record) and record == chosen { continue }

    // A rebuilt record exists only as a vote among all three copies, and tearing any one of them
    // would lose it. So its first copy is written by replacing a file.
    write = Write { purpose: :repair, id, slot: decision.group.slot }
    is_stored = if is_on_disk or not repaired.is_empty() {
      Medium.overwrite(write, block) is :stored
    } else {
      copies[id] is not :good(_) and Medium.replace(write, block) is :stored
    }

    if is_stored { repaired.push(id) }
  }

  repaired
}
