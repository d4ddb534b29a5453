// landed [SEED] [--out FILE]
import cli
import io
import ./card

// Draws a backyard as an airline safety card, in SVG. Hail bounces off the old trampoline, and
// points the way to everything that the children lost.
data Options {
  seed: u64?,      // which backyard to draw (a random one if left out)
  out: cli.File?,  // save the card there, and don't print it
}

Options is cli.Cli { seed as "SEED", out as "-o --out FILE" }

// A seed that we choose is short, so that it's easy to copy from the foot of the card.
const fresh_seeds = 1_000_000

fn main() -> u8 {
  options = cli.read<Options>("landed") catch e { return cli.report(e) }
  seed = options.seed else u64(Random.below(fresh_seeds))
  picture = card.draw(seed) catch _ {
    return io.report(1, "landed: found no garden that works for seed {seed}; try another")
  }

  io.save_or_print(options.out?.path(), add => add(picture)) catch e {
    return io.report(1, "landed: {e}")
  }

  0
}
