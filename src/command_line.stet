// The command line, and which options go together. Nothing here looks at a file.
import cli
import ./ledger { Ledger }
import ./liar { Liar, Lie }
import ./plan { BranchId, CappedBranchCount, ChunkSize, Ring }
import ./simulation { Setup }
import ./trust { Trust }

// Simulates the broadcast of a recording from one branch to the others, of which one may lie.
pub data Options {
  recording: cli.File,
  branches: CappedBranchCount?,   // how many branches, by default the ledger's number or 4
  chunk_size: ChunkSize = 65536,  // how many bytes they agree on at a time
  source: BranchId?,              // the branch that sends, 0 by default
  liar: BranchId?,                // the branch that lies, counting from 0
  lie: Lie?,                      // how it lies, corrupt by default
  from_chunk: Size?,              // the chunk where it starts to lie, 0 by default
  seed: Int?,                     // the seed for --lie random, 0 by default
  ledger: cli.File?,              // where to keep disputes and expulsions from run to run
  resize: CappedBranchCount?,     // the ledger's new number of branches, from this run on
  out: cli.File?,                 // where to save the agreed contents, if they're the recording
}

Options is cli.Cli { recording as "FILE", lie as "--lie", out as "-o --out" }

const program = "broadcast"

// The failure for a command that can't be run as it's given.
pub fn refusal(message: LogLine) -> cli.Error { cli.invalid(program, message) }

// Fails if the command line is wrong in a way that no file could put right.
pub fn read_options() -> Options {
  // `cli.read` answers --help itself and ends the program, so no failure of this exits with 0.
  claim never fails cli.Error { reason: :help, .. }

  options = cli.read<Options>(program) catch e { fail with_branch_limit(e) }
  options.check_together()
  options
}

// A number that's too long for an Int never reaches its type's rule, so cli gives no limit for it.
// Nor does it have a `reason` of its own, so this depends on the words of cli's message. If those
// change, the test "options that make no sense are refused" fails.
fn with_branch_limit(take problem: cli.Error) -> cli.Error {
  counts_branches = "{problem.name}" is "--branches" | "--resize"
  if not (counts_branches and "{problem}".contains(" is out of range")) { return problem }
  refusal("{problem.name}: has to be at least 4 and at most 200")
}

fn Options.sender(self) -> BranchId { @source else 0 }

// The number of branches, unless a ledger gives it.
pub fn Options.branch_count(self) -> CappedBranchCount { @branches else @resize else 4 }

// How the liar acts, if there is one.
pub fn Options.lying(self) -> Liar {
  Liar { lie: @lie else :corrupt, from_chunk: @from_chunk else 0, seed: @seed else 0 }
}

// The promises are proved of every setup, and whatever is accepted makes one.
pub fn Options.setup(self, master: Frozen<List<u8>>, before: Ledger) -> Setup {
  claim never panics

  @check_against_count(before.branch_count)
  @check_against_findings(before.trust)
  Setup {
    master,
    ring: Ring { branch_count: before.branch_count, source: @sender() },
    chunk_size: @chunk_size,
    liar: @liar,
    known: before.trust,
  }
}

fn Options.check_together(self) {
  if @seed is not none and @lie != :random { fail refusal("--seed needs --lie random") }
  if @liar is none and (@lie is not none or @from_chunk is not none) {
    fail refusal("--lie and --from-chunk need --liar")
  }

  if @liar is some(liar) and @lie is some(lie) and not lie.suits(liar, @sender()) {
    fail refusal("the source gets no parts to slander")
  }

  if @resize is not none {
    if @ledger is none { fail refusal("--resize needs --ledger") }
    if @branches is not none { fail refusal("--resize can't be given with --branches") }
  }

  // If the number of branches is up to the ledger, this has to wait for the run's turn on it.
  if @ledger is none or @resize is not none { @check_against_count(@branch_count()) }
}

fn Options.check_against_count(self, count: CappedBranchCount) {
  if @branches is some(given) and given != count {
    fail refusal("--branches is {given}, but the ledger has {count}")
  }

  if @sender() >= count {
    fail refusal("--source has to be less than the number of branches")
  }

  if @liar is some(liar) and liar >= count {
    fail refusal("--liar has to be less than the number of branches")
  }
}

fn Options.check_against_findings(self, known: Trust) {
  if @liar is some(liar) and not known.could_blame(liar) {
    fail refusal("--liar {liar} would be a second liar, since the ledger blames another branch")
  }

  if known.is_expelled(@sender()) {
    fail refusal("branch {@sender()} was expelled, so choose another to send with --source")
  }
}
