// Reads an operator's line as a command. README.md lists them, and queries.stet answers them.
import ./hour { Hour }
import ./prefix { Lengths, Prefix }
import ./ranking { Measure, Places }
import ./refusal { Refusal }
import ./top { Question }
import ./wire { Exporter }

pub type Command =
  | hour(Hour)
  | prefix(Prefix)
  | exporters
  | gaps(Exporter)
  | top(Question)
  | forget(Hour)

// A command's first word. If a line `must_be_text` and isn't, it's no command. Otherwise such bytes
// just make their own part wrong. A line that's too long ends the connection, unless its verb
// `survives_long_line`.
table Verb  | word: Str   | must_be_text: Bool | survives_long_line: Bool {
  hour      | "HOUR"      | true               | false
  prefix    | "PREFIX"    | true               | false
  exporters | "EXPORTERS" | true               | false
  gaps      | "GAPS"      | true               | false
  top       | "TOP"       | false              | false
  forget    | "FORGET"    | false              | true
}

fn verb_of(line: [u8]) -> Verb? {
  word = try line.words().first()
  Verb.all.first_where(verb => verb.word == word)
}

// Whether the connection stays open after a line that's too long, and begins with `start`.
pub fn survives_long_line(start: [u8]) -> Bool {
  verb_of(start) is some(verb) and verb.survives_long_line
}

fn parse_exporter(text: Str) -> Exporter? { Exporter.of(try text.to_u64()) }

fn parse_block(text: Str, lengths: Lengths, malformed: Refusal, too_narrow: Refusal) -> Prefix
    fails Refusal {
  prefix.parse_block(text, lengths) catch e {
    fail match e {
      :malformed => malformed
      :too_narrow => too_narrow
    }
  }
}

fn parse_places(text: Str) -> Places? { Places.of(try text.to_u64()) }

// Reads the words after TOP. A part that's missing is refused as an empty one.
fn parse_question(words: [Str], lengths: Lengths) -> Question fails Refusal {
  places = parse_places(words.get(0) else "") else fail :top_bad_count
  measure = Measure.from_name(words.get(1) else "") else fail :top_bad_measure
  first = hour.parse(words.get(2) else "") else fail :top_bad_first
  last = hour.parse(words.get(3) else "") else fail :top_bad_last
  if first > last { fail :top_hours_swapped }
  block = parse_block(words.get(4) else "", lengths, :top_bad_block, :top_narrow_block)
  length = prefix.parse_group_length(words.get(5) else "", block, lengths) else fail :top_bad_length
  left_out: List<Prefix> = match words[6..] {
    [] => []
    ["EXCEPT"] => fail :top_empty_except
    ["EXCEPT", ..] =>
      words[7..].map(text => parse_block(text, lengths, :top_bad_except, :top_narrow_except))
    else => fail :top_not_except
  }

  Question { places, measure, first, last, block, length, left_out }
}

// Reads the words after FORGET.
fn parse_first_kept(words: [Str]) -> Hour fails Refusal {
  if words.first() != "BEFORE" { fail :forget_not_before }
  first_kept = hour.parse(words.get(1) else "") else fail :forget_bad_hour
  if words.size > 2 { fail :forget_extra_words }
  first_kept
}

pub fn parse(line: [u8], lengths: Lengths) -> Command fails Refusal {
  verb = verb_of(line) else fail :unknown_command
  if verb.must_be_text and line.utf8() is none { fail :unknown_command }
  text = line.utf8_lossy()
  words = text.words().list()
  match (verb, words[1..]) {
    (:hour, [word]) => :hour(hour.parse(word) else fail :hour_malformed)
    (:prefix, [word]) => :prefix(parse_block(word, lengths, :prefix_malformed, :prefix_too_narrow))
    (:exporters, []) => :exporters
    (:gaps, [word]) => :gaps(parse_exporter(word) else fail :gaps_unknown_exporter)
    (:top, rest) => :top(parse_question(rest, lengths))
    (:forget, rest) => :forget(parse_first_kept(rest))
    else => fail :unknown_command
  }
}
