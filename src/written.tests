// A helper for the tests that write their programs as text.
import ./parse
import ./program { Allowance, Number, Program }

// Unlike the command, this allows no waste unless it's asked to.
pub fn parsed(text: Str, header: Number = 8, waste: Allowance = :bytes(0)) -> Program {
  parse.parse(text, parse.Settings { header, waste })
}
