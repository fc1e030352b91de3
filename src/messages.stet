// The words that several commands share, and the two ways that they stop short.
import printf
import time
import ./claims { Claim, Record }

// The rules don't allow what was asked.
pub data Refused { message: Text }

// One of the tool's own records can't be understood.
pub data Damaged { path: Text, problem: Text }

// Names come from other people, so they mustn't be able to start a line or steer a terminal.
pub fn shown(name: Str) -> Text { printf.replace_control_chars(name) }

fn when(moment: Moment) -> Text {
  clock = time.time_of_day(moment)
  "{time.date(moment)} {clock.hour.zero_pad(2)}:{clock.minute.zero_pad(2)} UTC"
}

expect when(Moment.from_seconds(1_800_000_000)) == "2027-01-15 08:00 UTC"

pub fn holding(held: Claim) -> Text {
  "out to {shown(held.holder)} since {when(held.since)} (claim {held.number})"
}

pub fn history_line(record: Record) -> Text {
  outcome = match record.ending {
    none => "still out"
    some(:checked_in(at)) => "checked in {when(at)}"
    some(:revoked(at, "")) => "revoked {when(at)}"
    some(:revoked(at, reason)) => "revoked {when(at)}: {shown(reason)}"
  }

  made = record.made
  "claim {made.number}: {shown(made.holder)}, taken {when(made.since)}, {outcome}{origin(made)}"
}

fn origin(made: Claim) -> Text {
  if made.adopted_from is some(number) { ", adopted from claim {number}" } else { "" }
}
