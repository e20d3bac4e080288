// Why an operator's line gets ERR. A refusal that belongs to one command begins with its name.

// None of these repeats what the operator typed, which might be an address.
pub table Refusal       | message: Str {
  unknown_command       | "no such command"
  line_too_long         | "the line is too long"
  disk_failing          | "the disk is failing, so try again later"

  hour_malformed        | "an hour looks like 2027-01-07T09"
  hour_overtaken        | "that hour was dropped while it was being listed"
  prefix_malformed      | "a prefix looks like 10.1.0.0/16, with no bits set past its length"
  prefix_too_narrow     | "totals aren't kept for so long a prefix"
  prefix_overtaken      | "hours were dropped while they were being listed"
  gaps_unknown_exporter | "no report has been counted from that exporter"

  // TOP and FORGET give no examples, since one might be just what was typed.
  top_bad_count         | "the count must be a number from one to ten thousand"
  top_bad_measure       | "the measure must be sent, received or total"
  top_bad_first         | "the first hour must be YYYY-MM-DDTHH, and one that a flow can have"
  top_bad_last          | "the last hour must be YYYY-MM-DDTHH, and one that a flow can have"
  top_hours_swapped     | "the first hour is after the last"
  top_bad_block         | "the block must be an address and a length, with no bits set past that length"
  top_narrow_block      | "the block is longer than the prefixes that are kept"
  top_bad_length        | "the length must be a slash and a number, from the block's own to the one that's kept"
  top_not_except        | "only EXCEPT may follow the length"
  top_empty_except      | "EXCEPT needs at least one block"
  top_bad_except        | "an EXCEPT block must be an address and a length, with no bits set past that length"
  top_narrow_except     | "an EXCEPT block is longer than the prefixes that are kept"

  forget_not_before     | "the second word must be BEFORE"
  forget_bad_hour       | "the hour must be YYYY-MM-DDTHH, and one that a flow can have"
  forget_extra_words    | "nothing may follow the hour"
  forget_future_hour    | "the hour is later than the collector's clock"
}

pub fn Refusal.reply(self) -> Text { "ERR {@message}\n" }
