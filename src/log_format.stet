// A log as lines of text.
import ./vote_log { VoteLog }

pub fn format_log(log: VoteLog) -> Text {
  var text = "weights {log.committee.weights.map(weight => "{weight}").join(",")}\n"
  for block in log.blocks { text += "block {block.id} {block.parent}\n" }
  for vote in log.votes {
    text += "{vote.poll.step.name} {vote.poll.round} {vote.voter} {vote.block}\n"
  }

  text
}
