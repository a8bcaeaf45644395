// The two ways to write one copy of one group. Each returns :stored only once the block is durable.
import ./blocks { Block }
import ./schema { Slot }
import ./voting { CopyId }

pub port Medium {
  // Writes in place, as to an EEPROM. If that fails or is cut off, the block may hold anything.
  overwrite(id: CopyId, slot: Slot, block: Block) keeps within forever -> stored | failed

  // Costs a rewrite of the whole file, but leaves either the old block or the new one.
  replace(id: CopyId, slot: Slot, block: Block) keeps within forever -> stored | failed
}
