import ./samples { file_of }

fn sample() -> HelpFile {
  file_of(
    "@topic z: Z\nText.\n@procedure a: A\n@under z\n@requires w\n@step Go.\n@warning w: W\nHot."
  )
}

test "a file reads back with its topics in order" {
  decoded = decode(encode(sample()))
  expect decoded == sample() and decoded.topics.keys() == ["z", "a"]
}

test "a file with a flipped bit, or that's cut short or added to, is refused" {
  stored = encode(sample())
  for at in 0..stored.size {
    expect decode(stored[..at]) fails _
    for bit in 0..8 {
      var damaged = copy stored
      damaged[at] ^= u8(1 << bit)
      expect decode(damaged) fails _
    }
  }

  expect decode(stored + [0]) fails :wrong_checksum
}

test "other files and other versions are told apart from damage" {
  expect decode("@manual Coffee") fails :not_help_file
  var stored = encode(sample())
  stored[version_at] = 2
  expect decode(stored) fails :other_version
}

test "a file that refers to what it doesn't have is refused, even with the right checksum" {
  var file = sample()
  match each(0..9) {
    0 => file.topics["a"].parent = "gone"
    1 => file.warnings.clear()
    2 => file.warnings["w"].blocks.clear()
    3 => file.warnings["w"].blocks[0].spans.push(:link("gone", none))
    4 => file.index.push(IndexEntry { term: "x", topics: ["gone"] })
    5 => file.buttons[1] = Button { topic: "gone" }
    6 => file.replacements["old"] = "gone"
    7 => file.replacements["a"] = "z"
    else => file.topics["a"].blocks[0].spans.push(:link("gone", none))
  }

  expect decode(encode(file)) fails :malformed
}

test "a file whose parents form a cycle is refused, even with the right checksum" {
  var file = sample()
  file.topics["z"].parent = each("z", "a")
  expect decode(encode(file)) fails :malformed
}
