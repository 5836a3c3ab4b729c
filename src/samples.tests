// Helpers for tests that analyze a small program.
import ./lowering
import ./parser
import ./program { Program }

// The declarations come last, so that they don't move the program's lines.
pub fn compile(source: Str) -> Program {
  lowering.lower(parser.parse("{source}\nshared x, y, z\nlock a, b, c, gate"))
}
