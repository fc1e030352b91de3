// One client's claims, and the rules for making and ending them. Nothing here touches a disk.
import json { Json }

pub type Number = Int where it >= 1

// The token is random. It tells this claim from one with the same number in another office.
pub data Claim {
  number: Number,
  token: Text,
  holder: Text,
  since: Moment,
  adopted_from: Number? = none,  // the claim whose review this one adopts
}

pub type Ending = checked_in(at: Moment) | revoked(at: Moment, reason: Text)

pub Claim is Json { is_saved = true }
pub Ending is Json { is_saved = true }

pub data Record { made: Claim, ending: Ending? = none }

pub type Refusal = already_out(Claim) | not_current(Number)

// Every claim that a client has had, oldest first.
pub type Ledger { pub readonly records: List<Record> = [] }
  // Claims are numbered from 1, and only the newest can still be out.
  claim every at, record in @records { record.made.number == at + 1 }
  claim every at, record in @records { record.ending is not none or at == @records.size - 1 }

pub fn Ledger.new() -> Ledger { Ledger {} }

pub fn Ledger.next_number(self) -> Number { @records.size + 1 }

pub fn Ledger.current(self) -> Claim? {
  claim (result is none) == every record in @records { record.ending is not none }
  claim if result is some(found) { @records.has(Record { made: found, ending: none }) }

  newest = try @records.last()
  if newest.ending is none { newest.made } else { none }
}

// Returns none unless this ledger issued that very claim.
pub fn Ledger.find(self, number: Number, token: Str) -> Record? {
  claim (result is none)
    == every record in @records { record.made.number != number or record.made.token != token }
  claim if result is some(found) {
    @records.has(found) and found.made.number == number and found.made.token == token
  }

  record = try @records.get(number - 1)
  if record.made.token == token { record } else { none }
}

// Returns the claims that adopted this one's reviews, or what was left of those, oldest first.
pub fn Ledger.adoptions_from(self, number: Number) -> List<Claim> {
  @records.map(record => record.made).filter(made => {
    made.number != number and @lent_under(made.number).number == number
  })
}

// Returns the checkout whose copy's work a claim is about. That's the claim itself, unless it's an
// adoption.
pub fn Ledger.lent_under(self, number: Number) -> Claim {
  require number <= @records.size

  var found = copy @records[number - 1].made
  while found.adopted_from is some(earlier) and earlier < found.number {
    found = @records[earlier - 1].made
  }

  found
}

pub fn Ledger.check_out(
  edit self,
  token: Str,
  holder: Str,
  now: Moment,
  adopted_from: Number? = none,
) -> Claim {
  // A client can be checked out exactly when every earlier claim has ended.
  claim succeeds == every record in old @records { record.ending is not none }
  claim if succeeds {
    @records == old @records + [Record { made: result, ending: none }]
  }

  claim if succeeds { result.holder == holder and result.token == token }
  claim if succeeds { result.adopted_from == adopted_from }
  claim if fails { @records == old @records }

  if @current() is some(held) { fail Refusal.already_out(held) }
  made = Claim { number: @next_number(), token, holder, since: now, adopted_from }
  @records.push(Record { made })
  made
}

pub fn Ledger.end(edit self, number: Number, ending: Ending) {
  // Only a claim that's out can end, so an ending is never replaced. No other claim is affected.
  claim succeeds == (number <= old @records.size and (old @records)[number - 1].ending is none)
  claim @records.size == old @records.size
  claim every at, was in old @records {
    @records[at] == if succeeds and at == number - 1 { Record { ..was, ending } } else { was }
  }

  if @current()?.number != number { fail Refusal.not_current(number) }
  @records[number - 1].ending = ending
}

// However a ledger came about, no two of its claims are out at once.
pub proof fn one_holder(ledger: Ledger) {
  claim every first in ledger.records {
    every second in ledger.records {
      if first.ending is none and second.ending is none { first == second }
    }
  }
}
