// Compares what the real run did with what the rehearsal did.
import ./changes { Change, Changes, describes }
import ./differences
import ./snapshots { Entries }

// A side is none if that run left the path alone.
pub data Surprise { path: Text, rehearsed: Change?, real: Change? }

pub fn compare(rehearsed: Changes, real: Changes) -> List<Surprise> {
  claim every path: Text {
    result.any(surprise => surprise.path == path) == (rehearsed.get(path) != real.get(path))
  }

  claim every surprise in result {
    surprise.rehearsed == rehearsed.get(surprise.path) and surprise.real == real.get(surprise.path)
  }

  differences.between(rehearsed, real).map(path => {
    Surprise { path, rehearsed: rehearsed.get(path), real: real.get(path) }
  })
}

// If the runs' changes agree at a path, they left the same thing there.
pub proof fn no_surprise_means_the_same_result(
  start: Entries,
  rehearsed: Entries,
  real: Entries,
  expected: Changes,
  actual: Changes,
  path: Text,
) {
  require describes(expected, start, rehearsed), describes(actual, start, real)
  require expected.get(path) == actual.get(path)
  claim rehearsed.get(path)?.state == real.get(path)?.state
}
