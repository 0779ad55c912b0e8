// The characters that may stand at a word's edges.
import unicode
import ./quotations

pub fn is_no_break(char: Char) -> Bool { char is '\u{a0}' | '\u{2007}' | '\u{202f}' }
pub fn is_dash(char: Char) -> Bool { char is '-' | '–' | '—' }

pub fn is_opener(char: Char) -> Bool {
  quotations.can_open(char) or char is '(' | '[' | '*' | '_' | '~'
}

pub fn is_closer(char: Char) -> Bool {
  quotations.can_close(char) or char is ')' | ']' | '*' | '_' | '~'
}

pub fn without_openers(text: Str) -> Str { unicode.split_prefix_where(text, is_opener).1 }
