// landed [SEED] [--family FILE] [--out FILE]
import cli
import io
import system { unquoted_line }
import ./card
import ./family { Family }
import ./family_file

// Draws a backyard as an airline safety card, in SVG. Hail bounces off the old trampoline, and
// points the way to everything that the children lost.
data Options {
  seed: u64?,         // which backyard to draw (a random one if left out)
  family: cli.File?,  // draw the family that this file describes, and not an imagined one
  out: cli.File?,     // save the card there, and don't print it
}

Options is cli.Cli {
  seed as "SEED", family as "--family FILE", out as "-o --out FILE"
}

// A seed that we choose is short, so that it's easy to copy from the foot of the card.
const fresh_seeds = 1_000_000

// Rule 13 in NOTES.md. Nothing is saved until the disk has said that the place isn't a file that
// was read, and there's no other way to change a file.
claim before io.save_or_print(out, _) {
  every io.read(input, _) returned _ {
    if out is some(place) { io.is_same_file(input, place) returned false }
  }
}

claim never uses files except [io.read, io.is_same_file, io.save_or_print]

fn main() -> u8 {
  options = cli.read<Options>("landed") catch e { return cli.report(e) }
  var ours: Family? = none
  if options.family is some(file) {
    if options.out is some(out) {
      is_same = io.is_same_file(file.path(), out.path()) catch e {
        return io.report(1, "landed: {e}")
      }

      if is_same {
        return io.report(1, "landed: {out.path()}: won't save over the family file")
      }
    }

    contents = io.read(file.path()) catch e { return io.report(1, "landed: {e}") }
    ours = family_file.read(contents) catch fault {
      return io.report(1, "landed: {file.path()}: {unquoted_line(fault.words)}")
    }
  }

  seed = options.seed else u64(Random.below(fresh_seeds))
  picture = card.draw(seed, ours) catch _ {
    return io.report(1, "landed: found no garden that works for seed {seed}; try another")
  }

  io.save_or_print(options.out?.path(), add => add(picture)) catch e {
    return io.report(1, "landed: {e}")
  }

  0
}
