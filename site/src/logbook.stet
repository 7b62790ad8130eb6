// Her logbook: an entry for each attempt, and which of them are kept.
import json { Json }
import ./jump { Jump }
import ./margin
import ./meet { Meet, attempts_allowed }
import ./plan { Plan }
import ./report

pub const recent_limit = 50

pub type Attempt = Int where 1 <= it <= attempts_allowed

// Her peak and her margin are in centimeters.
pub type Score = cleared(peak: Int, margin: Int) | missed(peak: Int) | snapped
pub Score is Json

// Other files can't write these fields.
pub type Entry {
  pub readonly key number: Int,
  pub readonly meet: Int,
  pub readonly opens_meet: Bool,
  pub readonly bar: Int,
  pub readonly attempt: Attempt,
  pub readonly plan: Plan,
  pub readonly verdict: Text,
  pub readonly score: Score,
}

pub Entry is Json

// A jump has no chance in it, so its plan and its bar are enough to make it again.
pub fn Entry.replay(self) -> Jump { Jump(@plan, @bar) }

pub type Logbook {
  // The newest is first.
  pub readonly recent: List<Entry>,

  // The jump that set the standing record, unless that was before she had a logbook.
  pub readonly record: Entry?,
}
  // The latest 50 jumps are all there, each of them once.
  claim @recent.is_empty() or @recent.size == min(@recent[0].number, recent_limit)
  claim every i, entry in @recent { entry.number == @recent[0].number - i }
  // The record's jump is one of those, or is older than all of them.
  claim if @record is some(best) {
    @recent.has(best) or 1 <= best.number <= (@recent.first()?.number else 0) - recent_limit
  }

pub Logbook is Json

pub fn Logbook.new() -> Logbook { Logbook { recent: [], record: none } }

// How many jumps have been entered, including those that are no longer kept.
pub fn Logbook.count(self) -> Int { @recent.first()?.number else 0 }

// All that are kept, with the newest first.
pub fn Logbook.entries(self) -> List<Entry> {
  claim every entry: Entry {
    result.has(entry) == (@recent.has(entry) or @record == entry)
  }

  claim every i in 1..result.size { result[i - 1].number > result[i].number }

  if @record is some(best) and best.number <= @count() - recent_limit {
    @recent + [best]
  } else {
    @recent
  }
}

pub fn Logbook.find(self, number: Int) -> Entry? {
  claim if result is some(found) { found.number == number and @entries().has(found) }
  claim (result is none) == every entry in @entries() { entry.number != number }

  @entries().first_where(entry => entry.number == number)
}

// The entry to compare the jump of this number with.
pub fn Logbook.rival(self, number: Int, pinned: Entry?) -> Entry? {
  // It's never a jump that isn't in the logbook, and never the same jump.
  claim if result is some(other) { @entries().has(other) and other.number != number }

  if pinned is some(chosen) and chosen.number != number and @entries().has(chosen) { return chosen }
  @find(number - 1)
}

// `before` is the meet as it stood when she jumped.
pub fn Logbook.add(edit self, made: Jump, before: Meet) {
  require before.misses < attempts_allowed

  opens_meet = not before.has_begun()
  entry = Entry {
    number: @count() + 1,
    meet: if @recent.first() is some(last) {
      last.meet + if opens_meet { 1 } else { 0 }
    } else {
      1
    },
    opens_meet,
    bar: made.bar,
    attempt: before.misses + 1,
    plan: made.plan,
    verdict: report.headline(made, false),
    score: score_of(made),
  }

  if made.outcome == :cleared and made.bar > before.record { @record = entry }
  @recent.insert(0, entry)
  @recent.truncate(recent_limit)
}

fn score_of(made: Jump) -> Score {
  peak = report.peak(made) else return :snapped
  if made.outcome == :cleared { :cleared(peak, margin.of(made)) } else { :missed(peak) }
}
