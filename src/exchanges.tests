import ./sessions { outcome_of }

// The dialogue has a ~ for each answer. Returns what its unchanged release is given.
fn replayed(dialogue: Str, answers: [Text]) -> List<Text> {
  var log = "", release = ""
  for at, part in dialogue.split('~').list() {
    log.add(part + (answers.get(at) else ""))
    release.add(if at < answers.size { "{part.trim_suffix("\n")}_" } else { part })
  }

  outcome = outcome_of("s", log, release)
  expect (log, outcome.fates.all(fate => fate is :used(_))) == (log, true)
  outcome.run.ledger.exchanges.map(exchange => exchange.typed else "!")
}

test "an answer is found after any prompt that's surely a question" {
  (dialogue, answer) = each(
    ("Damping [0.7]:~", "0.65"),
    ("Floating [y/N]?~", "y"),
    ("--> Damping [0.7]: ~", "0.65"),
    ("Warning: close to 3P. Continue? [y/N] ~", "y"),
    ("Speeds (m/s) [4 8]:\n~", "4 8 12"),
  )

  expect (dialogue, replayed(dialogue, [answer])) == (dialogue, [answer])
}

test "a word is an answer on the next line, if that's where the others are" {
  expect replayed("Mode [fast]:\n~\nBlades [3]:\n~", ["slow", "2"]) == ["slow", "2"]
}
