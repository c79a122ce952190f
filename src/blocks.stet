// Hands out the report's summary in blocks of one size, so that it's never held whole.
import ./report { Section, Summary }

// How much of a summary has been handed out. `spill` is text that didn't fit in the last block.
pub type Progress {
  pub readonly summary: read Summary,
  pub readonly handed_out: ProofOnly<List<u8>> = proof_only([]),
  next: Section = :opening,
  spill: List<u8> = [],
}
  claim @summary.has_reached(@next, @handed_out + @spill)

pub fn Progress.new(summary: Summary) -> Progress { Progress { summary } }

// Puts the next `size` bytes in `block`, or all that are left. Returns false if there were none.
pub fn Progress.next_block(edit self, size: Size, edit block: List<u8>) -> Bool {
  require size > 0
  claim @handed_out == old @handed_out + block and result == (block.size > 0)
  claim if not result { @summary.has_reached(:finished, @handed_out) }

  block.clear()
  block.extend(@spill)
  @spill.clear()
  while block.size < size and @next is not :finished {
    @next = @summary.add_section(@next, size, edit block, @handed_out)
  }

  if block.size > size {
    @spill.extend(block[size..])
    block.truncate(size)
  }

  @handed_out = proof_only(@handed_out + block)
  not block.is_empty()
}
