import cli
import io
import ./grade { Grade }
import ./page
import ./puzzle

// Writes a page from an old schoolbook, as SVG, in which crickets reveal Father's trip with the
// soup.
data Options {
  seed: u32?,              // repeat the page with this case number (default: a new one)
  grade: GradeNumber = 4,  // 4, or 5 or 6 for a page on which some crickets have left the scene
  out: cli.FileOrDash?,    // save the page here (default: print it)
  no_answers: Bool,        // give the pupil's copy, with room for working in place of the answers
}

type GradeNumber = Int where 4 <= it <= 6, "expected 4, 5 or 6"

Options is cli.Cli {
  seed as "-s --seed N", grade as "--grade N", out as "-o --out FILE"
}

fn main() -> u8 {
  options = cli.read<Options>("porch") catch e { return cli.report(e) }
  seed = options.seed else u32(Random.below(1 << 32))
  level = Grade.all.first_where(level => level.number == options.grade) else panic("it's 4, 5 or 6")
  svg = page.render(puzzle.invent(seed, level), if options.no_answers { :pupil } else { :teacher })
  io.save_or_print(options.out?.path(), add => add(svg)) catch e {
    return io.report(1, "porch: {e}")
  }

  0
}
