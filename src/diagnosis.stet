// Tells an interrupted update from random corruption. This only explains what was found, and has no
// say in which values are chosen.
import ./medium { Write }
import ./schema { Slot }
import ./voting { Copies, CopyId, Decision }

pub data Diagnosis {
  interrupted_update: u64? = none,  // the generation that it was writing
  torn: CopyId? = none,             // Any other copy whose checksum fails is corrupt.
}

// `unfinished` is the write that an earlier run noted and may not have finished.
pub fn diagnose(slot: Slot, copies: Copies, unfinished: Write?) -> Diagnosis {
  // A write can only tear one copy, and so never explains damage to another.
  claim if result.torn is some(id) { copies[id] is :damaged }
  claim if unfinished is some(write) and write.slot == slot {
    result.torn == write.id or result.torn is none
  }

  // What a note says is never passed off as corruption.
  claim if unfinished is some(write) and write.slot == slot {
    (copies[write.id] is not :damaged or result.torn == write.id)
      and if write.purpose is :update(generation) { result.interrupted_update == generation }
  }

  // Without a note, only two good copies that are a generation apart show an interruption.
  claim if not (unfinished is some(write) and write.slot == slot) and result != Diagnosis {} {
    copies is [:good(first), _, :good(last)]
      and first.generation == last.generation + 1
      and result.interrupted_update == first.generation
  }

  if unfinished is some(write) and write.slot == slot {
    return Diagnosis {
      interrupted_update: match write.purpose {
        :update(generation) => generation
        :repair => step_in_generations(copies)
      },
      torn: torn_if_damaged(copies, write.id),
    }
  }

  // The note may have been lost, or replaced by that of a later repair.
  generation = step_in_generations(copies) else return Diagnosis {}
  Diagnosis { interrupted_update: generation, torn: torn_if_damaged(copies, 1) }
}

// Returns the first copy's generation, if it looks as if an update got that far and didn't reach
// the last copy. Corruption can't do that, since it doesn't leave checksums that pass.
fn step_in_generations(copies: Copies) -> u64? {
  [:good(first), middle, :good(last)] = copies else return none
  if last.generation.checked_add(1) != first.generation { return none }
  if middle is :good(record) and record != first and record != last { return none }
  first.generation
}

fn torn_if_damaged(copies: Copies, id: CopyId) -> CopyId? {
  if copies[id] is :damaged { id } else { none }
}

// What becomes of an interrupted update's values.
pub type Fate = kept | dropped | undecided

pub fn fate(decision: Decision, generation: u64) -> Fate {
  claim if result is :undecided { decision.copies.has(:unreadable) }

  // Only two good copies that agree are sure to win once the third can be read.
  if decision.copies.has(:unreadable) and decision.choice is not :stored(_, :majority) {
    return :undecided
  }

  is_used = decision.choice is :stored(record, _) and record.generation == generation
  if is_used { :kept } else { :dropped }
}

// Values that are called kept or dropped stay so, whatever an unreadable copy turns out to hold.
pub proof fn fate_is_final(now: Decision, later: Decision, generation: u64) {
  require later.group == now.group
  require every id in 0..3 {
    now.readings[id] is none or later.readings[id] == now.readings[id]
  }

  claim fate(now, generation) is :undecided or fate(later, generation) == fate(now, generation)
}
