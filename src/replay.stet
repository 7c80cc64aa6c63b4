// Records a history's entries, and stops on one day to look at the register.
import time { Date }
import ./history { History, Line, Mistake }
import ./refusal { Refusal }
import ./register { Register }

// `look` sees the entries up to and including `day`, and may refuse only a register that has later
// ones. Those are still checked for mistakes afterward.
pub fn look_on<T: Owned>(
  history: History,
  day: Date,
  look: fn(Register, Date) -> T fails Refusal,
) -> T fails Mistake {
  var register = Register.new(history.terms)
  counted = history.lines.partition_point(line => line.entry.date <= day)
  prove every at, line in history.lines { (at < counted) == (line.entry.date <= day) }
  for line in history.lines[..counted] { record_line(edit register, line) }
  prove register.entries == counted
  seen = look(register, day) catch _ { panic("no entry so far is after that day") }
  for line in history.lines[counted..] { record_line(edit register, line) }
  seen
}

fn record_line(edit register: Register, line: Line) fails Mistake {
  register.record(line.entry) catch e { fail Mistake { line: line.number, message: "{e}" } }
}
