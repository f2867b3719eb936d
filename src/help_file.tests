import codec
import ./samples { file_of }

fn sample() -> HelpFile {
  file_of(
    "@topic z: Z\nText.\n@procedure a: A\n@under z\n@requires w\n@step Go.\n@warning w: W\nHot."
  )
}

test "a file reads back with its topics in order" {
  decoded = decode(encode(sample()))
  expect decoded == sample() and decoded.topics.keys() == ["z", "a"]
}

test "a file with a flipped bit, or that's cut short or added to, is refused" {
  stored = encode(sample())
  for at in 0..stored.size {
    expect decode(stored[..at]) fails _
    for bit in 0..8 {
      var damaged = copy stored
      damaged[at] ^= u8(1 << bit)
      expect decode(damaged) fails _
    }
  }

  expect decode(stored + [0]) fails :wrong_checksum
}

test "other files and other versions are told apart from damage" {
  expect decode("@manual Coffee") fails :not_help_file
  var stored = encode(sample())
  stored[version_at] = 2
  expect decode(stored) fails :other_version
}

test "a file that refers to what it doesn't have is refused, even with the right checksum" {
  var file = sample()
  match each(0..9) {
    0 => file.topics["a"].parent = "gone"
    1 => file.warnings.clear()
    2 => file.warnings["w"].blocks.clear()
    3 => file.warnings["w"].blocks[0].spans.push(:link("gone", none))
    4 => file.index.push(IndexEntry { term: "x", topics: ["gone"] })
    5 => file.buttons[1] = Button { topic: "gone" }
    6 => file.replacements["old"] = "gone"
    7 => file.replacements["a"] = "z"
    else => file.topics["a"].blocks[0].spans.push(:link("gone", none))
  }

  expect decode(encode(file)) fails :malformed
}

test "a file whose parents form a cycle is refused, even with the right checksum" {
  var file = sample()
  file.topics["z"].parent = each("z", "a")
  expect decode(encode(file)) fails :malformed
}

// The example's second duo.hlp, as version 1 of the format has it. Files like this are on machines
// and are given as --shipped, so if this test fails, don't replace the sample.
const version_1_sample = """
  RVFIRgEJLBvDiYQAGQXKDBwYciASLAtsoaDR1mJDaG90gmwtzrdJSG90IHdhdGVyogJQO1aBwMPuYcE99lhDVGhlIGJvaWxl
  ciBzdGF5cyBob3QgZm9yIGFuIGhvdXIgYWZ0ZXIgdGhlIG1hY2hpbmUgaXMgc3dpdGNoZWQgb2ZmLsDD7mPBPfZMU28gZG9l
  cyB0aGUgwrILRHdhbmRKc3RlYW0gd2FuZME99kEuQTJmGGSCUGvomkRjYXJlYBjIglBr6JpEd2FuZGAYboJQa+iaRWNsZWFu
  YUdkZXNjYWxlYkdkZXNjYWxlRWNsZWFuV0FzdGVyIGVzcHJlc3NvIG1hY2hpbmVzZkRjYXJlhYQAMBZsLR6wzrdg4FgZTG9v
  a2luZyBhZnRlciB0aGUgbWFjaGluZQChAlA7VoHAw+5jwT32WDdXaXBlIHRoZSBjYXNlIHdpdGggYSBkYW1wIGNsb3RoLiBF
  dmVyeSB0d28gbW9udGhzLCBzZWUgwrILRWNsZWFu4ME99kEuRWNsZWFuhYQAMBZsLR6wzrdhQ2hvdERjYXJlWBpSdW5uaW5n
  IHRoZSBjbGVhbmluZyBjeWNsZQGjAlA7VoHAS91hwT32WCVEcm9wIGEgY2xlYW5pbmcgdGFibGV0IGludG8gdGhlIHRhbmsu
  wEvdYcE99lVPcGVuIHRoZSBzdGVhbSB2YWx2ZS7AS91hwT32WCZIb2xkIHRoZSBicmV3IGJ1dHRvbiBmb3IgZml2ZSBzZWNv
  bmRzLkR3YW5khYQAMBZsLR6wzrdgRGNhcmVOVGhlIHN0ZWFtIHdhbmQAoQJQO1aBwMPuYcE99lgpUHVyZ2UgdGhlIHdhbmQg
  YmVmb3JlIGFuZCBhZnRlciBlYWNoIHVzZS5JQXN0ZXIgRHVvowISLBm8YUVjbGVhblBjbGVhbmluZyB0YWJsZXRzYUVjbGVh
  bklsaW1lc2NhbGVhRHdhbmREbWlsa0NkdW8=
  """

test "a file that an earlier release wrote is still read, and is written the same way" {
  stored = codec.from_base64(version_1_sample.replace("\n", "")) else panic("it's base64")
  file = decode(stored)
  expect file.model == "duo" and file.topics.keys() == ["care", "clean", "wand"]
  expect file.buttons[110] == Button { topic: "clean", replaces: ["descale"] }
  expect file.topics["clean"].warnings == ["hot"]
  expect file.topics["clean"].blocks.map(block => block.kind) == [:step, :step, :step]
  expect encode(file) == stored
}
