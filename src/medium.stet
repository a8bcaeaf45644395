// The two ways to write one copy of one group. Each returns :stored only once the block is durable.
import json { Json }
import ./blocks { Block }
import ./schema { Slot }
import ./voting { CopyId }

pub type Purpose = repair | update(generation: u64)

// Which copy of which group is being written, and why. An update also has its record's checksum,
// since other values may have the same generation.
pub data Write { purpose: Purpose, id: CopyId, slot: Slot, checksum: u64? = none }
Write is Json { is_saved = true }

pub port Medium {
  // Writes in place, as to an EEPROM. If that fails or is cut off, the block may hold anything.
  overwrite(write: Write, block: Block) keeps within forever -> stored | failed

  // Costs a rewrite of the whole file, but leaves either the old block or the new one.
  replace(write: Write, block: Block) keeps within forever -> stored | failed
}
