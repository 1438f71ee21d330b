// Times the start of avalanche.stet's load or billion.stet's, so that test/upkeep.sh can find what
// keeping the counts costs. It prints the microseconds that took, and the hash of the answers.
import cellset { CellSet }
import ../avalanche { Avalanche }
import ../billion { apply, exercise }
import ./limit { time_of }

const operations = 1_000_000

fn run_avalanche() -> u64 {
  var sliding = Avalanche()
  _ = sliding.run(operations)
  sliding.hash
}

fn run_billion() -> u64 {
  var cells = CellSet(1_000_000_000)
  exercise(operations, (operation, cell) => apply(edit cells, operation, cell))
}

fn main() {
  var hash = u64(0)
  took = time_of(() => {
    hash = match Env.args() {
      ["avalanche"] => run_avalanche()
      ["billion"] => run_billion()
      else => panic("name a load: avalanche or billion")
    }
  })

  Console.print("{took.micros()} {hash.hex(16)}")
}
