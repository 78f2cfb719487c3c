// Says which runs count as failures, and which as passes.
import ./evidence { Tally }
import ./lives { Outcome }

pub data Policy { no_ending_fails: Bool = false }

// What a run says about a test.
pub type Verdict = failure | pass | neither

pub fn Policy.verdict(self, outcome: Outcome) -> Verdict {
  claim (result == :pass) == (outcome == :passed)
  claim (result == :failure) == (outcome == :failed or (outcome == :no_ending and @no_ending_fails))

  match outcome {
    :passed => :pass
    :failed => :failure
    :no_ending => if @no_ending_fails { :failure } else { :neither }
    :skipped => :neither
  }
}

pub fn Policy.failures(self, tally: Tally) -> Int {
  tally.failed + if @no_ending_fails { tally.no_ending } else { 0 }
}
