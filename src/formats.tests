// Which formats a plan's windows and clock times allow. The bytes of each are in builds.tests.
import ./delta
import ./patch { Patch }
import ./samples { monday }
import ./timing { Surprises }

test "a word about windows in either plan rules out the formats that can't carry them" {
  windowed = monday + each("day 0 9 opens:ana\n", "call 0 9 during:nowhere\n")
  (old_text, new_text) = each((monday, windowed), (windowed, monday), (windowed, windowed))
  changes = patch.decode(delta.diff(old_text, new_text))
  expect changes.encode()[0] == 0xc7
  expect delta.apply(old_text, changes.encode()) == new_text.bytes

  // The earlier formats are neither made nor accepted.
  format = each(Format.first, :second)
  expect delta.diff(old_text, new_text, format) fails :has_windows
  relabeled = Patch { ..changes, surprises: Surprises { ..changes.surprises, format } }
  expect delta.apply(old_text, relabeled.encode()) fails :damaged
}

// The builds that know the first three formats can't read a clock time.
test "a clock time in either plan rules out the formats that can't carry one" {
  (plain, byte, format) =
    each((monday, 0xc8, Format.first), (monday + "day 0 9 opens:ana\n", 0xca, Format.third))
  clocked = plain + "call 045/08:55 9\n"
  (old_text, new_text) = each((plain, clocked), (clocked, plain), (clocked, clocked))
  changes = patch.decode(delta.diff(old_text, new_text))
  expect changes.encode()[0] == byte
  expect delta.apply(old_text, changes.encode()) == new_text.bytes

  // The earlier formats are neither made nor accepted.
  expect delta.diff(old_text, new_text, :third) fails :has_clock_times
  relabeled = Patch { ..changes, surprises: Surprises { ..changes.surprises, format } }
  expect delta.apply(old_text, relabeled.encode()) fails :damaged
}

test "a clock time in a comment or a name doesn't change the format" {
  text = "045/08:55 0 1 after:045/08:55 # 045/08:55\n"
  expect delta.diff(text, text)[0] == 0xc5
}
