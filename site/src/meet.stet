// The competition: where the bar is, the attempts at it, and the record. Heights are in
// centimeters.
import json { Json }

pub const attempts_allowed = 3
pub const lowest_bar = 350
pub const highest_bar = 600
const opening_bar = 400

// Like a real judge, this raises the bar by less once it's high.
fn next_bar(cleared: Int) -> Int {
  cleared + if cleared < 480 { 20 } else { 5 }
}

// A height that was cleared, and how many misses came first.
pub data Clearance { key height: Int, misses: Int }
Clearance is Json

// A height that she left after missing it once or twice.
pub data Pass { key height: Int, misses: Int }
Pass is Json

pub type Meet {
  pub readonly bar: Int,
  pub readonly misses: Int,
  pub readonly clearances: List<Clearance>,
  pub readonly passes: List<Pass> = [],

  // The best height of any meet so far, or 0 before the first clearance.
  pub readonly record: Int,
}
  claim @bar >= lowest_bar and @record >= 0
  // No height gets a fourth attempt.
  claim 0 <= @misses <= attempts_allowed
  claim every cleared in @clearances { 0 <= cleared.misses < attempts_allowed }
  // The bar never comes back to a height that's been cleared, where she'd get three more.
  claim every cleared in @clearances { cleared.height < @bar and cleared.height <= @record }
  claim every i in 1..@clearances.size { @clearances[i - 1].height < @clearances[i].height }
  // Nor does it come back to one that she has passed.
  claim every passed in @passes {
    0 < passed.misses < attempts_allowed and passed.height < @bar
  }
  claim every i in 1..@passes.size { @passes[i - 1].height < @passes[i].height }
  // allow(slow-guard): the bar only goes up, so a meet has some 50 heights at most.
  claim every passed in @passes {
    every cleared in @clearances { cleared.height != passed.height }
  }

pub Meet is Json

pub fn Meet.new() -> Meet {
  Meet { bar: opening_bar, misses: 0, clearances: [], passes: [], record: 0 }
}

pub fn Meet.is_over(self) -> Bool { @misses == attempts_allowed }

pub fn Meet.has_begun(self) -> Bool {
  @misses > 0 or not @clearances.is_empty() or not @passes.is_empty()
}

pub fn Meet.best(self) -> Int? { @clearances.last()?.height }

pub type Ending = cleared | passed | open

// A height on the scorecard. It's open if she has only missed it, and hasn't left it.
pub data Line { key height: Int, misses: Int, ending: Ending }

// Each height that she has jumped at in this meet, in the order that she came to them.
pub fn Meet.scorecard(self) -> List<Line> {
  claim every line: Line {
    result.has(line) == match line.ending {
      :cleared => @clearances.has(Clearance { height: line.height, misses: line.misses })
      :passed => @passes.has(Pass { height: line.height, misses: line.misses })
      :open => line.height == @bar and line.misses == @misses and @misses > 0
    }
  }

  // No height is there twice, or has more than three attempts.
  claim every i in 1..result.size { result[i - 1].height < result[i].height }
  claim every line in result {
    1 <= line.misses + (if line.ending == :cleared { 1 } else { 0 }) <= 3
  }

  var lines = @clearances.map(it => Line { height: it.height, misses: it.misses, ending: :cleared })
    + @passes.map(it => Line { height: it.height, misses: it.misses, ending: :passed })
  if @misses > 0 {
    lines.push(Line { height: @bar, misses: @misses, ending: :open })
  }

  lines.sorted_by(line => line.height)
}

// Counts an attempt at the bar. Returns false if she has none left.
pub fn Meet.score(edit self, is_clean: Bool) -> Bool {
  claim result == (old @misses < 3)
  claim if not result { identical(self, old self) }
  claim if result and not is_clean {
    identical(self, Meet { ..old self, misses: old @misses + 1 })
  }

  claim if result and is_clean {
    @record == max(old @record, old @bar)
      and @bar > old @bar
      and @misses == 0
      and @clearances == old @clearances + [Clearance { height: old @bar, misses: old @misses }]
      and @passes == old @passes
  }

  // A pass is to the height that a clearance brings.
  claim if is_clean and (old self).pass_height() is some(offered) { @bar == offered }

  if @is_over() { return false }
  if is_clean {
    @clearances.push(Clearance { height: @bar, misses: @misses })
    @record = max(@record, @bar)
    @bar = next_bar(@bar)
    @misses = 0
  } else {
    @misses += 1
  }

  true
}

// The height that she may pass to, if she may pass.
pub fn Meet.pass_height(self) -> Int? {
  claim (result is not none) == (@misses is 1 | 2 and @bar <= 595)
  claim if result is some(offered) { @bar < offered <= 600 }

  height = next_bar(@bar)
  if 0 < @misses < attempts_allowed and height <= highest_bar { height } else { none }
}

// It's given the height that was offered, since another tab may have moved on from there.
pub fn Meet.pass_to(edit self, height: Int) {
  claim @record == old @record and @clearances == old @clearances
  claim if (old self).pass_height() == height {
    @bar == height
      and @misses == 0
      and @passes == old @passes + [Pass { height: old @bar, misses: old @misses }]
  } else {
    identical(self, old self)
  }

  if @pass_height() != height { return }
  @passes.push(Pass { height: @bar, misses: @misses })
  @bar = height
  @misses = 0
}

// The bar can be moved until she has missed it, and stays above every height that she has left.
pub fn Meet.can_move_bar(self, height: Int) -> Bool {
  @misses == 0
    and lowest_bar <= height <= highest_bar
    and @clearances.all(cleared => cleared.height < height)
    and @passes.all(passed => passed.height < height)
}

pub fn Meet.move_bar(edit self, height: Int) {
  claim if old @misses > 0 { identical(self, old self) }
  claim @record == old @record and @misses == old @misses and @clearances == old @clearances
  claim @passes == old @passes
  claim @bar == if (old self).can_move_bar(height) { height } else { old @bar }

  if @can_move_bar(height) { @bar = height }
}

// Begins a new meet once this one is over. It opens at the last height that was cleared.
pub fn Meet.start_again(edit self) {
  claim @record == old @record
  claim if old @misses < 3 { identical(self, old self) } else { @misses == 0 and @clearances == [] }

  if not @is_over() { return }
  @bar = max(@best() else min(@bar, opening_bar), lowest_bar)
  @misses = 0
  @clearances = []
  @passes = []
}
