// One model's help file, and how it's stored.
import bytes { Bytes }
import crc
import ./tree

pub data HelpFile {
  manual: Text,
  edition: Text,
  model: Text,
  model_name: Text,
  // The contents tree is these topics' parents, with siblings in this order.
  topics: Map<Text, Page>,
  warnings: Map<Text, Notice>,
  index: List<IndexEntry>,
  buttons: Map<ButtonNumber, Button>,
  // For a topic that isn't in this file, the one that was declared to take its place.
  replacements: Map<Text, Text>,
}

pub HelpFile is Bytes { is_saved = true }

// A topic as one model has it.
pub data Page {
  title: Text,
  is_procedure: Bool,
  parent: Text?,
  warnings: List<Text>,
  blocks: List<Block>,
}

// A shared warning as one model has it.
pub data Notice { title: Text, blocks: List<Block> }

pub data IndexEntry { term: Text, topics: List<Text> }

pub type ButtonNumber = u32

// `replaces` has the topics that this button was declared to have moved from, in any edition.
pub data Button { topic: Text, replaces: List<Text> = [] }

pub fn Button.covers(self, topic: Str) -> Bool { @topic == topic or @replaces.has(topic) }

pub data Block { kind: BlockKind, spans: List<Span> }
pub type BlockKind = paragraph | step | item

// A link with no label is shown as its topic's title.
pub type Span = words(Text) | link(topic: Text, label: Text?)

// Whether all that the file refers to is in the file.
pub fn HelpFile.is_complete(self) -> Bool {
  @topics.all((_, page) => @has_all_for(page))
    and @warnings.all(
      (_, notice) => not notice.blocks.is_empty() and @has_linked_topics(notice.blocks)
    )
    and @index.all(entry => entry.topics.all(id => @topics.has(id)))
    and @buttons.all((_, button) => @topics.has(button.topic))
    and @replacements.all((gone, topic) => not @topics.has(gone) and @topics.has(topic))
}

fn HelpFile.has_all_for(self, page: Page) -> Bool {
  (page.parent is not some(parent) or @topics.has(parent))
    and page.warnings.all(id => @warnings.has(id))
    and @has_linked_topics(page.blocks)
}

fn HelpFile.has_linked_topics(self, blocks: [Block]) -> Bool {
  blocks.all(block => block.spans.all(span => span is not :link(topic, _) or @topics.has(topic)))
}

pub table Damage | message: Str {
  not_help_file  | "it isn't a help file"
  other_version  | "it's in a version of the format that this program doesn't know"
  wrong_checksum | "it's damaged or cut short"
  malformed      | "its contents are malformed"
}

// A file is the signature, the version, a CRC-32 of the payload, and the payload.
const signature = "EQHF"
const version: u8 = 1
const version_at = 4
const checksum_at = 5
const payload_at = 9

pub fn encode(file: HelpFile) -> List<u8> {
  payload = bytes.encode(file)
  var stored = copy signature.bytes
  stored.push(version)
  stored.put_le32(crc.crc32(0, payload))
  stored.extend(payload)
  stored
}

pub fn decode(stored: [u8]) -> HelpFile {
  claim if succeeds { result.is_complete() and tree.is_acyclic(result.topics) }

  if not stored.starts_with(signature) { fail Damage.not_help_file }
  if stored.size < payload_at { fail Damage.wrong_checksum }
  if stored[version_at] != version { fail Damage.other_version }
  payload = stored[payload_at..]
  if stored.le32(checksum_at) != crc.crc32(0, payload) { fail Damage.wrong_checksum }
  file = bytes.try_decode<HelpFile>(payload) else fail Damage.malformed
  if not file.is_complete() or tree.has_cycle(file.topics) { fail Damage.malformed }
  file
}

// States the round trip, for the prover. The program never calls this.
pub fn reads_back(file: HelpFile) -> Bool {
  require file.is_complete()
  proved require tree.is_acyclic(file.topics)
  claim succeeds and result

  stored = encode(file)
  prove every other: HelpFile {
    if other == file { other.is_complete() and tree.is_acyclic(other.topics) }
  } by {
    equal_is_complete(file, other)
    equal_is_acyclic(file.topics, other.topics)
  }

  decode(stored) == file
}

// The decoder is only known to return an equal file, and not an identical one.
proof fn equal_is_complete(a: HelpFile, b: HelpFile) {
  claim if a == b and a.is_complete() { b.is_complete() }

  if a != b or not a.is_complete() { return }
  prove every id: Text { a.topics.has(id) == b.topics.has(id) }
  prove every _, page in b.topics { b.has_all_for(page) }
  prove every _, notice in b.warnings { b.has_linked_topics(notice.blocks) }
}

proof fn equal_is_acyclic(a: Map<Text, Page>, b: Map<Text, Page>) {
  claim if a == b and tree.is_acyclic(a) { tree.is_acyclic(b) }

  if a != b { return }
  prove every ids: List<Text> {
    if tree.is_endless(ids, b) { tree.is_endless(ids, a) }
  }
}
