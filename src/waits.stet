// How long writes waited, from their `assign` lines to their acknowledgments.
import ./protocol { Receipt }
import ./timeline { Step }

// In milliseconds. A shorter wait isn't reported.
const long_wait = 1000

pub data Wait { length: Int, receipt: Receipt }

// The waits of the writes that were acknowledged, in the order that they were.
pub fn waits_in(timeline: [Step]) -> List<Wait> {
  // A write's id is its place among the `assign` lines.
  var asked_at = List<Int>(), waits = List<Wait>()
  for step in timeline {
    match step.event {
      :cue(:assign(_, _)) => asked_at.push(step.at)
      :acknowledged(receipt) =>
        waits.push(Wait { length: step.at - asked_at[receipt.write.id], receipt })
      else => {}
    }
  }

  waits
}

// The longest wait, if it's long enough to report, and the first of them in a tie.
pub fn longest_wait(waits: [Wait]) -> Wait? {
  claim (result is not none) == any wait in waits { wait.length >= 1000 }
  claim if result is some(longest) {
    (every wait in waits { wait.length <= longest.length }) and any i, wait in waits {
      wait == longest and every j in 0..i { waits[j].length < longest.length }
    }
  }

  longest = try waits.max_by(wait => wait.length)
  if longest.length >= long_wait { longest } else { none }
}
