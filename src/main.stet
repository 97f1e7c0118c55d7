import cli
import io
import ./page
import ./puzzle

// Writes a page from an old schoolbook, as SVG, in which crickets reveal Father's trip with the
// soup.
data Options {
  seed: u32?,            // repeat the page with this case number (default: a new one)
  out: cli.FileOrDash?,  // save the page here (default: print it)
  no_answers: Bool,      // give the pupil's copy, with room for working in place of the answers
}

Options is cli.Cli { seed as "-s --seed N", out as "-o --out FILE" }

fn main() -> u8 {
  options = cli.read<Options>("porch") catch e { return cli.report(e) }
  seed = options.seed else u32(Random.below(1 << 32))
  svg = page.render(
    puzzle.invent(seed, :fourth),
    if options.no_answers { :pupil } else { :teacher },
  )
  io.save_or_print(options.out?.path(), add => add(svg)) catch e {
    return io.report(1, "porch: {e}")
  }

  0
}
