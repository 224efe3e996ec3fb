// A fresh project that adds the package can be proved and released. It takes about a minute for
// each project. Run it from the package's top folder.
//
// Proving the package here doesn't show that. `stet add` leaves proofs/found behind, so a user's
// project searches for each proof again, and may miss one that only just passes here.
import exec { Command, RunResult, Start, any_argument, any_env }
import io

// A first proof takes about a minute on four cores.
const time_for_proof = 3m

type Disappointment { what: Text }

Disappointment is Shown {
  fn text(self) -> Text { @what }
}

// A project proves only the claims that it needs, so each call is also tried alone. Each of these
// programs rests a claim on its call's promises, and prints the cafe's best total.
const calls: List<Text> = [
  "market", "evaluate", "best_menu", "best_menu_within", "best_menu_within_from",
  "best_menu_keeping", "best_menu_keeping_within", "best_menu_keeping_within_from",
]

fn main() -> u8 {
  (examples, outputs) = (readme_blocks("stet"), readme_blocks("text"))
  total = "21000\n"
  false_claim = program("best_menu").replace("<= limit", "< limit")
  var passes: List<Bool> = [
    passes_as("README.md's first example", examples[0], top => ships(top, outputs[0])),
    passes_as("README.md's house rules", examples[1], top => ships(top, outputs[1])),
    passes_as("all the calls", program("all_calls"), top => ships(top, total.repeat(7))),
    passes_as("a false claim", false_claim, blames_the_user),
  ]

  for call in calls {
    passes.push(passes_as(call, program(call), top => ships(top, total)))
  }

  if passes.has(false) { 1 } else { 0 }
}

// The text of each of README.md's blocks in this language.
fn readme_blocks(language: Str) -> List<Text> {
  pieces = io.read_text("README.md").split_text("```").list()
  pieces.filter_map(piece => copy try piece.strip_prefix("{language}\n"))
}

// A file in slow/programs, as a user would write it.
fn program(name: Str) -> Text {
  io.read_text("slow/programs/{name}.stet").replace("import assortment", "import shop/assortment")
}

// Makes a project of this program, checks it, and says how that went.
fn passes_as(name: Str, source: Str, check: fn(Path) fails Disappointment | exec.RunError) -> Bool {
  started = Clock.monotonic()
  io.with_temp_folder(top => {
    make_project(top, source)
    check(top)
  }) catch e {
    Console.print("{name}: FAILED: {e}")
    return false
  }

  Console.print("{name}: passed in {(Clock.monotonic() - started).seconds()} s")
  true
}

fn make_project(top: Path, source: Str) {
  io.make_folders("{top}/project")
  _ = output_of("stet new . tool empty", top)
  _ = output_of("stet add {any_argument(io.real_path("."))} shop/assortment", top)
  io.save("{top}/project/src/main.stet", source)
  if source.contains("./cafe") { io.save("{top}/project/src/cafe.stet", program("cafe")) }
}

// It's proved at the ordinary effort and released, and the release prints what it should.
fn ships(top: Path, expected: Str) {
  _ = output_of("stet prove", top, time_for_proof)
  _ = output_of("stet release", top)
  release: Path = "{top}/project/out/main"
  printed = output_of("{release}", top)
  if printed != expected { fail Disappointment { what: "it printed\n{printed}" } }
}

// It isn't proved, and the only claim that's blamed is the program's own.
fn blames_the_user(top: Path) {
  proof_run = run_in("stet prove", top, time_for_proof)
  said = all_output(proof_run)
  is_false =
    said.lines().any(line => line.starts_with("src/main.stet:") and line.contains("is false"))
  is_package_blamed = said.lines().any(line => line.starts_with("deps/"))
  if proof_run.code() != 3 or not is_false or is_package_blamed {
    fail Disappointment { what: said }
  }
}

// The standard output of a command that has to succeed.
fn output_of(command: Command, top: Path, timeout: Duration = forever) -> Text {
  run = run_in(command, top, timeout)
  output = run.output_if_ok() else fail Disappointment { what: all_output(run) }
  output.utf8_lossy()
}

// Each project has its own cache, so that no earlier proof can help it.
fn run_in(command: Command, top: Path, timeout: Duration) -> RunResult {
  cache = any_env("STET_CACHE", exec.path_argument("{top}/cache"))
  exec.run(command, Start { folder: "{top}/project", settings: [cache] }, timeout)
}

fn all_output(run: RunResult) -> Text { (run.unchecked_output + run.error).utf8_lossy() }
