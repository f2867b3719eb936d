import ./help_file { BlockKind }

fn blocks_with(kinds: [BlockKind]) -> List<Block> { kinds.map(kind => Block { kind, spans: [] }) }

test "text goes with the step before it, or else with the first" {
  blocks = blocks_with([:paragraph, :item, :step, :item, :step, :step, :paragraph, :item])
  expect count(blocks) == 3
  expect blocks_of(blocks, 1) == blocks[..4]
  expect blocks_of(blocks, 2) == blocks[4..5]
  expect blocks_of(blocks, 3) == blocks[5..]
}

test "an only step has all of the text" {
  blocks = blocks_with([:item, :step, :paragraph])
  expect count(blocks) == 1 and blocks_of(blocks, 1) == blocks
}

test "paragraphs and items aren't steps" {
  expect count(blocks_with([:paragraph, :item])) == 0 and count([]) == 0
}
