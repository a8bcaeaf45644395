import ./samples { record }
import ./voting { Condition }

const sixth = Update { generation: 6 }

fn good(generation: u64) -> Condition { :good(record(generation, 50)) }
fn updating(id: CopyId) -> Write { Write { purpose: :update(6), id, slot: 0 } }

test "the note tells a torn copy from a corrupt one that looks the same" {
  first: Copies = [:damaged, good(5), good(5)]
  expect diagnose(0, first, updating(0)) == Diagnosis { interrupted_update: sixth, torn: 0 }
  expect diagnose(0, first, none) == Diagnosis {}
  expect diagnose(1, first, updating(0)) == Diagnosis {}

  last: Copies = [good(6), good(6), :damaged]
  expect diagnose(0, last, updating(2)) == Diagnosis { interrupted_update: sixth, torn: 2 }
  expect diagnose(0, last, none) == Diagnosis {}
}

test "an interrupted update doesn't explain damage to a copy that it had finished" {
  expect diagnose(0, [good(6), :damaged, good(5)], updating(2))
    == Diagnosis { interrupted_update: sixth }
}

test "a repair can tear a copy too" {
  repairing = Write { purpose: :repair, id: 1, slot: 0 }
  expect diagnose(0, [good(5), :damaged, good(5)], repairing) == Diagnosis { torn: 1 }
}

test "without a note, the generations show an update that stopped partway" {
  expect diagnose(0, [good(6), good(each(5, 6)), good(5)], none)
    == Diagnosis { interrupted_update: sixth }
  expect diagnose(0, [good(6), :damaged, good(5)], none)
    == Diagnosis { interrupted_update: sixth, torn: 1 }
}

test "generations that no update could leave aren't blamed on one" {
  expect diagnose(0, [good(5), good(6), good(6)], none) == Diagnosis {}
  expect diagnose(0, [good(6), good(5), good(6)], none) == Diagnosis {}
  expect diagnose(0, [good(7), good(7), good(5)], none) == Diagnosis {}
  expect diagnose(0, [good(6), good(2), good(5)], none) == Diagnosis {}
  expect diagnose(0, [good(0), good(0), good(u64.max_value())], none) == Diagnosis {}
}
