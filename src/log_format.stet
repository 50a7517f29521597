// A log as lines of text.
import ./committee { Committee, Voter, max_voter_count, parse_committee }
import ./tree { Block, BlockId }
import ./view { Poll, Round, Step, Vote }
import ./vote_log { VoteLog }

pub fn format_log(log: VoteLog) -> Text {
  var text = "weights {log.committee.weights.map(weight => "{weight}").join(",")}\n"
  for block in log.blocks { text += "block {block.id} {block.parent}\n" }
  for vote in log.votes {
    text += "{vote.poll.step.name} {vote.poll.round} {vote.voter} {vote.block}\n"
  }

  text
}

pub table Problem  | message: LogLine {
  unknown_kind     | "a line has to begin with weights, block, prevote or precommit"
  weights_too_late | "the weights have to come first"
  second_weights   | "the weights can only be given once"
  bad_weights      | "weights takes whole numbers from 1 up, as in 3,2,2,1"
  too_many_voters  | "a log can have at most {max_voter_count} voters"
  too_heavy        | "the weights have to add up to less than 2^63"
  bad_block        | "a block is written as block NUMBER PARENT"
  bad_vote         | "a vote is written as prevote or precommit, and then ROUND VOTER BLOCK"
  bad_number       | "a number has to be made of digits, and be less than 2^63"
  below_parent     | "a block's number has to be above its parent's"
  second_parent    | "this block already has another parent"
  round_zero       | "rounds start at 1"
  unknown_voter    | "this voter doesn't exist (the first voter is 0)"
  no_newline       | "it doesn't end with a newline, so the log may have been cut short"
}

pub type LogError = no_weights | bad_line(number: Int, problem: Problem)

pub fn LogError.message(self) -> LogLine {
  match self {
    :no_weights => "the log has no weights"
    :bad_line(number, problem) => "line {number}: {problem.message}"
  }
}

const byte_order_mark = "\u{feff}"

// Give it the log's bytes, in pieces of any size, and then call `finish`.
pub type LogParser {
  line_count: Int = 0,
  unfinished: List<u8> = [],  // What came after the last newline.
  committee: Committee? = none,
  parents: Map<BlockId, BlockId> = Map(),
  votes: List<Vote> = [],
}

pub fn LogParser.new() -> LogParser { LogParser {} }

pub fn LogParser.add(edit self, piece: [u8]) {
  (finished, some(rest)) = piece.cut_last('\n') else return @unfinished.extend(piece)
  var lines = replace(edit @unfinished, copy rest)
  lines.extend(finished)
  for line in lines.split('\n') { @add_line(line, has_newline: true) }
}

fn LogParser.add_line(edit self, line: [u8], has_newline: Bool) {
  @line_count += 1
  text = if @line_count == 1 { line.strip_prefix(byte_order_mark) else line } else { line }
  words = text.words().list()
  kind = words.first() else return
  if kind.starts_with("#") { return }

  // What's left of a line that was cut short may look like another vote.
  if not has_newline { fail LogError.bad_line(@line_count, :no_newline) }
  @add_entry(kind, words[1..]) catch problem { fail LogError.bad_line(@line_count, problem) }
}

fn LogParser.add_entry(edit self, kind: [u8], fields: [[u8]]) {
  match kind {
    "weights" => {
      if @committee is not none { fail Problem.second_weights }
      @committee = parse_weights(fields)
    }
    "block" => {
      if @committee is none { fail Problem.weights_too_late }
      block = parse_block(fields)
      if @parents.get_or_insert(block.id, block.parent) != block.parent {
        fail Problem.second_parent
      }
    }
    "prevote" => @add_vote(:prevote, fields)
    "precommit" => @add_vote(:precommit, fields)
    else => fail Problem.unknown_kind
  }
}

fn LogParser.add_vote(edit self, step: Step, fields: [[u8]]) {
  voter_count = @committee?.voter_count() else fail Problem.weights_too_late
  @votes.push(parse_vote(step, fields, voter_count))
}

pub fn LogParser.finish(take self) -> VoteLog {
  @add_line(replace(edit @unfinished, []), has_newline: false)
  committee = take @committee else fail LogError.no_weights
  VoteLog(committee, @parents.map((id, parent) => Block { id, parent }), take @votes)
}

fn parse_weights(fields: [[u8]]) -> Committee {
  [list] = fields else fail Problem.bad_weights
  parse_committee(list) catch e {
    fail match e {
      :malformed => Problem.bad_weights
      :too_many_voters => Problem.too_many_voters
      :too_heavy => Problem.too_heavy
    }
  }
}

fn parse_block(fields: [[u8]]) -> Block {
  [id, parent] = fields.map(field => parse_number(field)) else fail Problem.bad_block
  if id <= parent { fail Problem.below_parent }
  Block { id, parent }
}

fn parse_vote(step: Step, fields: [[u8]], voter_count: Size) -> Vote {
  [round, voter, block] = fields.map(field => parse_number(field)) else fail Problem.bad_vote
  if round == 0 { fail Problem.round_zero }
  if voter >= voter_count { fail Problem.unknown_voter }
  Vote { poll: Poll { round, step }, voter, block }
}

fn parse_number(field: [u8]) -> Int { field.parse_digits(10) else fail Problem.bad_number }
