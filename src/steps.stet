// Divides a topic's text among its steps, so that they can be displayed one at a time.
import ./help_file { Block }

pub type StepNumber = Int where 1 <= it <= 4_294_967_295

pub fn count(blocks: [Block]) -> Size { blocks.count(block => block.kind is :step) }

// A step, with the paragraphs and items that follow it. The first also has those before it.
pub fn blocks_of(blocks: [Block], number: Int) -> [Block] {
  require 1 <= number <= count(blocks)

  start = if number == 1 { 0 } else { end_of(blocks, number - 1) }
  blocks[start..end_of(blocks, number)]
}

// A step's text ends at the next step, or with the topic.
fn end_of(blocks: [Block], number: Int) -> Size {
  var seen = 0
  for at, block in blocks {
    if block.kind is :step { seen += 1 }
    if seen > number { return at }
  }

  blocks.size
}
