// Tells an interrupted update from random corruption. This only explains what was found, and has no
// say in which values are chosen.
import ./blocks { Record }
import ./medium { Write }
import ./schema { Group, Slot }
import ./voting { Copies, CopyId, Decision, Readings, decide }

// What an update was writing. Only a note gives the checksum.
pub data Update { generation: u64, checksum: u64? = none }

pub data Diagnosis {
  interrupted_update: Update? = none,
  torn: CopyId? = none,  // Any other copy whose checksum fails is corrupt.
}

// `noted` is the write that an earlier run noted and may not have finished.
pub fn diagnose(slot: Slot, copies: Copies, noted: Write?) -> Diagnosis {
  // A write can only tear one copy, and so never explains damage to another.
  claim if result.torn is some(id) { copies[id] is :damaged }
  claim if noted is some(write) and write.slot == slot {
    result.torn == write.id or result.torn is none
  }

  // What a note says is never passed off as corruption.
  claim if noted is some(write) and write.slot == slot {
    (copies[write.id] is not :damaged or result.torn == write.id)
      and if write.purpose is :update(generation) {
        result.interrupted_update == Update { generation, checksum: write.checksum }
      }
  }

  // Without a note, only two good copies that are a generation apart show an interruption.
  claim if not (noted is some(write) and write.slot == slot) and result != Diagnosis {} {
    copies is [:good(first), _, :good(last)]
      and first.generation == last.generation + 1
      and result.interrupted_update == Update { generation: first.generation }
  }

  if noted is some(write) and write.slot == slot {
    return Diagnosis {
      interrupted_update: match write.purpose {
        :update(generation) => Update { generation, checksum: write.checksum }
        :repair => step_in_generations(copies)
      },
      torn: torn_if_damaged(copies, write.id),
    }
  }

  // The note may have been lost, or replaced by that of a later repair.
  update = step_in_generations(copies) else return Diagnosis {}
  Diagnosis { interrupted_update: update, torn: torn_if_damaged(copies, 1) }
}

// Returns the first copy's update, if it looks as if it got that far and didn't reach the last
// copy. Corruption can't do that, since it doesn't leave checksums that pass.
fn step_in_generations(copies: Copies) -> Update? {
  [:good(first), middle, :good(last)] = copies else return none
  if last.generation.checked_add(1) != first.generation { return none }
  if middle is :good(record) and record != first and record != last { return none }
  Update { generation: first.generation }
}

fn torn_if_damaged(copies: Copies, id: CopyId) -> CopyId? {
  if copies[id] is :damaged { id } else { none }
}

// What becomes of an interrupted update's values.
pub type Fate = kept | dropped | undecided

pub fn fate(decision: Decision, update: Update) -> Fate {
  claim if result is :undecided { decision.copies.has(:unreadable) }

  // Only two good copies that agree are sure to win once the third can be read.
  if decision.copies.has(:unreadable) and decision.choice is not :stored(_, :majority) {
    return :undecided
  }

  if decision.choice is :stored(record, _) and update.wrote(record) { :kept } else { :dropped }
}

fn Update.wrote(self, record: Record) -> Bool {
  record.generation == @generation
    and (@checksum is none or @checksum == blocks.checksum_of(record))
}

// Values that are called kept or dropped stay so, whatever an unreadable copy turns out to hold.
pub proof fn fate_is_final(group: Group, now: Readings, later: Readings, update: Update) {
  require every id in 0..3 { now[id] is none or later[id] == now[id] }

  claim fate(decide(group, now), update) is :undecided
    or fate(decide(group, later), update) == fate(decide(group, now), update)

  prove if not decide(group, now).copies.has(:unreadable) { later == now }
  prove every id in 0..3 {
    if decide(group, now).copies[id] is :good(record) {
      decide(group, later).copies[id] == :good(record)
    }
  }

  prove if decide(group, now).choice is :stored(record, :majority) {
    decide(group, later).choice is :stored(chosen, :majority | :unanimous) and chosen == record
  }
}
