// Weighs the three copies of a group, and chooses its values.
import ./blocks { Block, Record }
import ./schema { Group, Value }

// The copies are numbered in the order that an update writes them.
pub type CopyId = Int where 0 <= it < 3

pub const copy_ids: [CopyId; 3] = [0, 1, 2]

pub fn letter(id: CopyId) -> Str { ["a", "b", "c"][id] }

// What each file has in a group's slot, or none if that couldn't be read.
pub type Readings = [Block?; 3]

pub type Condition =
  | unreadable
  | blank
  | damaged       // The checksum fails.
  | other_layout  // It was stored for another group, or another list of parameters.
  | out_of_range(Record)
  | good(Record)

pub type Copies = [Condition; 3]

// Why a record was chosen.
pub type Basis =
  | unanimous
  | majority  // Two good copies agree, and outvote the third.
  | newest    // No two good copies agree, and this one has the highest generation.
  | tie       // Likewise, but a later copy has other values with the same generation.
  | rebuilt   // It came from a bitwise vote, and is newer than any good copy.

pub type Choice = stored(Record, Basis) | defaults

// Only `decide` makes one of these.
pub type Decision {
  pub readonly group: Group,
  pub readonly readings: ProofOnly<Readings>,
  pub readonly copies: Copies,
  pub readonly choice: Choice,
}
  claim if @choice is :stored(record, _) { @group.allows(record.values) }
  claim if @choice is :stored(record, basis) { is_borne_out(basis, record, @copies) }

  // Repair goes by these conditions, so they have to be true of the files.
  claim every id, condition in @copies {
    (condition is :unreadable) == (@readings[id] is none) and every record: Record {
      (condition == :good(record)) == has(@group, @readings[id], record)
    }
  }

  claim every id, condition in @copies {
    every record: Record {
      (condition == :out_of_range(record)) == has_out_of_range(@group, @readings[id], record)
    }
  }

  // Stored values all come from one block, whose checksum passes, and are in range. That block is
  // the bitwise vote if the group is called rebuilt, and otherwise one of the copies.
  claim if @choice is :stored(record, basis) {
    if basis is :rebuilt {
      vote_gives(@group, @readings, record)
    } else {
      any reading in @readings { has(@group, reading, record) }
    }
  }

  // A good record, in a copy or from the vote, only loses to one that's newer or equally new, or to
  // two copies that agree. So the defaults are only used if there's none.
  claim every condition in @copies {
    if condition is :good(rival) { can_stand_against(@choice, rival, @copies) }
  }

  claim every rival: Record {
    if vote_gives(@group, @readings, rival) { can_stand_against(@choice, rival, @copies) }
  }

spec fn can_stand_against(choice: Choice, rival: Record, copies: Copies) -> Bool {
  choice is :stored(winner, _)
    and (winner.generation >= rival.generation or copies.count_of(:good(winner)) >= 2)
}

// What each basis says about the copies. No two of these can be true of one record.
spec fn is_borne_out(basis: Basis, record: Record, copies: Copies) -> Bool {
  match basis {
    :unanimous => copies.count_of(:good(record)) == 3
    :majority => copies.count_of(:good(record)) == 2
    :newest => none_agree(copies) and any id in 0..3 {
      copies[id] == :good(record)
        and every other in 0..3 { other == id or is_behind(copies[other], record) }
    }
    :tie => none_agree(copies) and any id in 0..3 {
      copies[id] == :good(record)
        and (every earlier in 0..id { is_behind(copies[earlier], record) })
        and (any later in id + 1..3 { is_level(copies[later], record) })
        and every other in copies { is_behind(other, record) or is_level(other, record) }
    }
    :rebuilt => none_agree(copies) and every other in copies { is_behind(other, record) }
  }
}

spec fn none_agree(copies: Copies) -> Bool {
  every j in 0..3 {
    every i in 0..j { copies[i] is not :good(_) or copies[i] != copies[j] }
  }
}

// The copy isn't good, or has an older generation.
spec fn is_behind(condition: Condition, record: Record) -> Bool {
  if condition is :good(had) { had.generation < record.generation } else { true }
}

spec fn is_level(condition: Condition, record: Record) -> Bool {
  condition is :good(had) and had.generation == record.generation
}

// The block holds this record under a checksum that passes, and the record suits the group.
spec fn is_good(group: Group, block: Block, record: Record) -> Bool {
  blocks.holds(block, record)
    and record.layout == blocks.layout_of(group)
    and group.allows(record.values)
}

pub spec fn has(group: Group, reading: Block?, record: Record) -> Bool {
  reading is some(block) and is_good(group, block, record)
}

// Only the ranges keep this copy from being good, so a wider one would bring its values back.
spec fn has_out_of_range(group: Group, reading: Block?, record: Record) -> Bool {
  reading is some(block)
    and blocks.holds(block, record)
    and record.layout == blocks.layout_of(group)
    and not group.allows(record.values)
}

spec fn vote_gives(group: Group, readings: Readings, record: Record) -> Bool {
  readings is [some(a), some(b), some(c)] and is_good(group, blocks.vote(a, b, c), record)
}

fn assess(group: Group, reading: Block?) -> Condition {
  claim if result is :good(record) { reading is some(block) and is_good(group, block, record) }
  claim every record: Record {
    if reading is some(block) and is_good(group, block, record) { result == :good(record) }
  }

  claim every record: Record {
    (result == :out_of_range(record)) == has_out_of_range(group, reading, record)
  }

  block = reading else return :unreadable
  record = blocks.decode(block) else return if block == blocks.blank() { :blank } else { :damaged }
  if record.layout != blocks.layout_of(group) { return :other_layout }
  if group.allows(record.values) { :good(record) } else { :out_of_range(record) }
}

// Returns the outcome of a bitwise vote, if it passes every test that a copy has to pass.
fn rebuild(group: Group, readings: Readings) -> Record? {
  [some(a), some(b), some(c)] = readings else return none
  :good(record) = assess(group, blocks.vote(a, b, c)) else return none
  record
}

fn weigh(copies: Copies, voted: Record?) -> Choice {
  claim if result is :stored(record, basis) { is_borne_out(basis, record, copies) }

  [a, b, c] = copies
  if a is :good(record) and a == b and a == c { return :stored(record, :unanimous) }
  if a is :good(record) and (a == b or a == c) { return :stored(record, :majority) }
  if b is :good(record) and b == c { return :stored(record, :majority) }

  var best = Choice.defaults
  for condition in copies {
    :good(record) = condition else continue
    if best.is_older_than(record) {
      best = :stored(record, :newest)
    } else if best is :stored(leader, _) and leader.generation == record.generation {
      best = :stored(leader, :tie)
    }
  }

  if voted is some(record) and best.is_older_than(record) {
    :stored(record, :rebuilt)
  } else {
    best
  }
}

fn Choice.is_older_than(self, other: Record) -> Bool {
  match self {
    :stored(record, _) => record.generation < other.generation
    :defaults => true
  }
}

pub fn decide(group: Group, readings: Readings) -> Decision {
  claim result.group == group and result.readings == readings

  copies = [assess(group, readings[0]), assess(group, readings[1]), assess(group, readings[2])]
  choice = weigh(copies, rebuild(group, readings))
  Decision { group, readings: proof_only(readings), copies, choice }
}

pub fn Decision.values(self) -> List<Value> {
  claim if @choice is :stored(record, _) { result == record.values }

  match @choice {
    :stored(record, _) => record.values
    :defaults => @group.defaults()
  }
}

// A group is held if no two good copies agree, and a copy that's out of range is newer than the
// chosen record. The range may be what's wrong, so the copies are kept as they are. Returns the
// highest such generation, or none if the group isn't held.
pub fn Decision.held_by(self) -> u64? {
  claim (result is not none)
    == (@choice is :stored(chosen, _) and none_agree(@copies) and any condition in @copies {
      condition is :out_of_range(had) and had.generation > chosen.generation
    })

  claim if result is some(generation) {
    (any condition in @copies {
      condition is :out_of_range(had) and had.generation == generation
    })
      and every condition in @copies {
        if condition is :good(had) | :out_of_range(had) { had.generation <= generation }
      }
  }

  :stored(chosen, :newest | :tie | :rebuilt) = @choice else return none
  var latest = chosen.generation
  for condition in @copies {
    if condition is :out_of_range(had) { latest = max(latest, had.generation) }
  }

  if latest > chosen.generation { latest } else { none }
}

// Whatever the files hold, no value that's used is out of its range.
pub proof fn stays_in_range(group: Group, readings: Readings) {
  claim decide(group, readings).values().size == group.parameters.size
  claim every i, value in decide(group, readings).values() {
    group.parameters[i].min <= value <= group.parameters[i].max
  }
}

// Whatever happens to one copy, the other two decide.
pub proof fn masks_one_copy(group: Group, readings: Readings, record: Record, lost: CopyId) {
  require every id in 0..3 {
    id == lost or (readings[id] is some(block) and is_good(group, block, record))
  }

  claim decide(group, readings).choice is :stored(chosen, _) and chosen == record
}

// An update that's cut off while it writes one copy leaves the old record or the new one, and the
// new one once two copies have it. This supposes that a torn block, or a vote that includes it,
// doesn't pass the checksum by chance with some third record.
pub proof fn survives_a_cut(
  group: Group,
  readings: Readings,
  before: Record,
  after: Record,
  torn: CopyId,
) {
  require every id in 0..torn { readings[id] is some(block) and is_good(group, block, after) }
  require every id in torn + 1..3 {
    readings[id] is some(block) and is_good(group, block, before)
  }

  require if assess(group, readings[torn]) is :good(record) { record == before or record == after }
  require if rebuild(group, readings) is some(record) { record == before or record == after }

  claim decide(group, readings).choice is :stored(chosen, _)
    and (chosen == after or (chosen == before and torn < 2))
}

// No block in `now`, and no vote among them, passes the checksum by chance with a record that's
// neither the chosen one nor the one that it gave before.
pub spec fn has_no_fluke(before: Decision, now: Readings, chosen: Record) -> Bool {
  every record: Record {
    record == chosen
      or ((every id in 0..3 {
        if has(before.group, now[id], record) { before.copies[id] == :good(record) }
      })
        and if vote_gives(before.group, now, record) {
          vote_gives(before.group, before.readings, record)
        })
  }
}

// The choice stands as long as the copies that had the chosen record are left alone, and either
// some copy has it or none has changed.
pub proof fn choice_stands(before: Decision, after: Decision, chosen: Record) {
  about has_no_fluke(before, after.readings, chosen)

  require before.choice is :stored(record, _) and record == chosen
  require after.group == before.group and has_no_fluke(before, after.readings, chosen)
  require every id in 0..3 {
    if before.copies[id] == :good(chosen) { after.readings[id] == before.readings[id] }
  }

  require before.copies.has(:good(chosen))
    or after.copies.has(:good(chosen))
    or every id in 0..3 { after.readings[id] == before.readings[id] }

  claim after.choice is :stored(record, _) and record == chosen
}
