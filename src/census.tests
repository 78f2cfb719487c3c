import ./shorthand { history_of, id }

type Letter = a | b | p | v

test "a test is counted in just the samples that it ran before" (builds: List<List<Letter>>) {
  lives = ["v p"] + builds.map(letters => letters.map(letter => "{letter}").join(" "))
  history = history_of(lives.map(life => life[..]))
  whole = evidence.samples_at(history, evidence.index(history)[id(history, "v")])
  for samples in [whole, evidence.samples_since(whole, id(history, "p"))] {
    expect presence(samples, history.names.size) == List.filled_by(history.names.size, test => {
      samples.count(sample => sample.earlier.any(run => run.test == test))
    })
  }
}
