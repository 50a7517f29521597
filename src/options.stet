// The command line, and the scenario that it describes.
import cli
import ./committee { Committee, Voter, max_voter_count, parse_committee }
import ./network { Conditions, Partition, Percent }
import ./node { Delay }
import ./simulation { Scenario, Tactic }
import ./view { Round }

const default_voter_count = 7

// Simulates voters who finalize a forked history, and draws the result. Voters are numbered from 0,
// and a LIST of them is written as in 0,2,4-6.
pub data Options {
  voters: Text?,              // seven voters of weight 1 take part, or else this many (1 to 1000)
  weights: Text?,             // or give each voter's weight, as in 3,2,2,1 (at most 1000 voters)
  ticks: u32 = 100,           // how long to run
  seed: Int = 1,              // the same seed gives the same run
  delay: Delay = 5,           // the most ticks that a message takes
  loss: Percent = 0,          // the share of messages that are lost
  block_interval: Delay = 4,  // the ticks between blocks
  forks: Percent = 30,        // how often two blocks are written at once
  partitions: List<Text>,     // cut groups of voters apart for those ticks, as in 20-80:0-2/3-6
  double_voters: Text?,       // the dishonest voters
  tactic: Tactic = :echo,     // what they do
  round: Round?,              // draw this round's tallies for every block
  record: cli.File?,          // also write the run's weights, blocks and votes to this log
  audit: cli.FileOrDash?,     // check this log in place of a run, with only --round and --since
  since: Round?,              // with --audit, excuse the log's offenses before round R
}

pub Options is cli.Cli {
  voters as "--voters N"
  weights as "--weights W,W,..."
  loss as "--loss PERCENT"
  forks as "--forks PERCENT"
  partitions as "--partition FROM-TO:LIST/LIST"
  double_voters as "--double-voters LIST"
  tactic as "--tactic"
  record as "--record FILE"
  audit as "--audit FILE"
  since as "--since R"
}

pub table Mistake  | message: LogLine {
  two_committees   | "give either --voters or --weights"
  bad_count        | "--voters has to be an integer"
  no_voters        | "--voters must be at least 1"
  too_many_voters  | "a run can have at most {max_voter_count} voters"
  bad_weights      | "--weights takes whole numbers from 1 up, as in 3,2,2,1"
  too_heavy        | "the weights have to add up to less than 2^63"
  bad_list         | "a list of voters is written as in 0,2,4-6"
  unknown_voter    | "a list names a voter who doesn't exist (the first voter is 0)"
  bad_partition    | "--partition takes ticks and two or more groups, as in 20-80:0-2/3-6"
  backward_ticks   | "a partition has to heal after it begins"
  in_two_groups    | "a voter can only be in one group of a partition"
  nobody_is_honest | "at least one voter has to be honest"
  not_for_an_audit | "only --round and --since may go with --audit"
  not_for_a_run    | "--since only goes with --audit"
}

// Fails if options were given that don't go together. `arguments` is the command line that they
// were read from.
pub fn Options.check_combination(self, arguments: [Text]) {
  if @audit is not none {
    if not arguments.all(word => suits_an_audit(word)) { fail Mistake.not_for_an_audit }
    return
  }

  if @since is not none { fail Mistake.not_for_a_run }
  if @voters is not none and @weights is not none { fail Mistake.two_committees }
}

// This goes by the words of the command line, since Options can't tell a default from a value that
// was given. No value begins with two dashes.
fn suits_an_audit(word: Str) -> Bool {
  not word.starts_with("--") or word.cut('=').0 is "--audit" | "--round" | "--since" | "--"
}

pub fn Options.scenario(self) -> Scenario {
  claim if succeeds { result.committee.voter_count() <= max_voter_count }

  committee = @committee()
  count = committee.voter_count()
  double_voters = if @double_voters is some(list) {
    parse_voters(list, count)
  } else {
    Set<Voter>()
  }

  if double_voters.size == count { fail Mistake.nobody_is_honest }

  partitions = @partitions.map(text => parse_partition(text, count))
  Scenario {
    committee,
    conditions: Conditions { max_delay: @delay, loss: @loss, partitions },
    ticks: @ticks,
    block_interval: @block_interval,
    forks: @forks,
    seed: @seed,
    double_voters: double_voters.keys().sorted(),
    tactic: @tactic,
  }
}

fn Options.committee(self) -> Committee {
  if @voters is some(text) { return Committee.of_equals(parse_voter_count(text)) }
  list = @weights else return Committee.of_equals(default_voter_count)
  parse_committee(list) catch e {
    fail match e {
      :malformed => Mistake.bad_weights
      :too_many_voters => Mistake.too_many_voters
      :too_heavy => Mistake.too_heavy
    }
  }
}

// This isn't left to cli, which wouldn't give the limit for a number that overflows.
fn parse_voter_count(text: Str) -> Size {
  // The count is refused before any memory is spent on it.
  claim if succeeds { 1 <= result <= max_voter_count }

  count = text.parse_int() catch e {
    if e is :malformed { fail Mistake.bad_count }
    fail if text.starts_with("-") { Mistake.no_voters } else { Mistake.too_many_voters }
  }

  if count < 1 { fail Mistake.no_voters }
  if count > max_voter_count { fail Mistake.too_many_voters }
  count
}

fn parse_voters(list: Str, count: Size) -> Set<Voter> {
  var voters = Set<Voter>()
  for item in list.split(',') {
    (low, high) = item.cut('-')
    first = low.parse_digits(10) else fail Mistake.bad_list
    last = (high else low).parse_digits(10) else fail Mistake.bad_list
    if first > last { fail Mistake.bad_list }
    if last >= count { fail Mistake.unknown_voter }
    for voter in first..=last { voters.add(voter) }
  }

  voters
}

fn parse_partition(text: Str, count: Size) -> Partition {
  (ticks, some(lists)) = text.cut(':') else fail Mistake.bad_partition
  (from, some(to)) = ticks.cut('-') else fail Mistake.bad_partition
  begins = from.parse_digits(10) else fail Mistake.bad_partition
  heals = to.parse_digits(10) else fail Mistake.bad_partition
  if heals <= begins { fail Mistake.backward_ticks }

  var groups = List<Set<Voter>>()
  for list in lists.split('/') {
    group = parse_voters(list, count)
    if groups.any(other => other.has_any(group)) { fail Mistake.in_two_groups }
    groups.push(group)
  }

  if groups.size < 2 { fail Mistake.bad_partition }
  Partition { begins, heals, groups }
}
