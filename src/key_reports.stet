// Whether a program has asked the terminal to report keys as escape sequences, in kitty's way or in
// xterm's.

// A terminal forgets the oldest of kitty's flags too, so that a program can't use up its memory.
const max_stack_size = 256

// Each screen has its own stack of kitty's flags, of which the last is in force.
pub type KeyReports { main: List<u16> = [], alternate: List<u16> = [], xterm_level: u16 = 0 }

pub fn KeyReports.new() -> KeyReports { KeyReports {} }

// Not every terminal turns the main screen's flags off on the alternate one.
pub fn KeyReports.are_on(self) -> Bool {
  [@main.last() else 0, @alternate.last() else 0, @xterm_level].any(flags => flags != 0)
}

pub fn KeyReports.leave_full_screen(edit self) { @alternate.clear() }

// Follows a control sequence, such as CSI > 1 u.
pub fn KeyReports.read(edit self, parameters: [u8], command: u8, is_full_screen: Bool) {
  prefix = parameters.first() else return
  if prefix is not '<' | '=' | '>' { return }
  (first, second) = parameters[1..].cut(';')
  number = number_in(first) else return
  option = number_in(second else []) else return
  edit stack = if is_full_screen { @alternate } else { @main }
  match (prefix, command) {
    ('>', 'u') => {
      if stack.size == max_stack_size { _ = stack.remove(0) }
      stack.push(number)
    }
    ('<', 'u') => stack.truncate(max(stack.size - max(number, 1), 0))
    ('=', 'u') => {
      flags = stack.pop() else 0
      stack.push(match option {
        2 => flags | number
        3 => flags & ~number
        else => number
      })
    }
    ('>', 'm' | 'n') if number == 4 or first.is_empty() => @xterm_level = option
    else => {}
  }
}

// One of a control sequence's numbers, which is 0 if it's left out.
pub fn number_in(digits: [u8]) -> u16? {
  if digits.is_empty() { 0 } else { u16.of(try digits.parse_digits(10)) }
}
