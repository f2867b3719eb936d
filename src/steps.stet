// Divides a topic's text among its steps, so that they can be displayed one at a time.
import ./help_file { Block }

pub type StepNumber = Int where 1 <= it <= 4_294_967_295

pub fn count(blocks: [Block]) -> Size { blocks.count(block => block.kind is :step) }

// A step, with the paragraphs and items that follow it. The first also has those before it.
pub fn blocks_of(blocks: [Block], number: Int) -> [Block] {
  require 1 <= number <= count(blocks)
  claim count(result) == 1 and (number == 1 or result[0].kind is :step)

  blocks[start_of(blocks, number)..end_of(blocks, number)]
}

pub fn start_of(blocks: [Block], number: Int) -> Size {
  if number == 1 { 0 } else { end_of(blocks, number - 1) }
}

// A step's text ends at the next step, or with the topic.
pub fn end_of(blocks: [Block], number: Int) -> Size {
  require number >= 0
  claim result <= blocks.size and count(blocks[..result]) == min(number, count(blocks))
  claim if number < count(blocks) {
    result < blocks.size and blocks[result].kind is :step
  } else {
    result == blocks.size
  }

  var seen = 0
  for at, block in blocks {
    if block.kind is :step { seen += 1 }
    if seen > number { return at }
  }

  blocks.size
}

// States that going through the steps gives each paragraph, step and item exactly once, in order.
// The program never calls this.
pub fn go_through(blocks: [Block]) -> List<Block> {
  require count(blocks) >= 1
  claim result == blocks

  var seen = List<Block>()
  for done in 0..count(blocks) {
    invariant seen == blocks[..start_of(blocks, done + 1)]

    seen.extend(blocks_of(blocks, done + 1))
  }

  seen
}
