const body = """
  renyi ledger 1
  name "census"
  budget 3
  delta 0.00001
  spent 1.5
  entry rate 0.005 noise 1.1 steps 3000 name "jan"
  pending rate 1 noise 20 steps 1 name none

  """

// Changes the body, and gives it the right checksum.
fn forged(from: Str, to: Str) -> Text {
  changed = body.replace_first(from, to)
  changed + last_line_for(changed)
}

test "any record reads back as it was written" (record: Record) {
  expect parse(write(record)) == record
}

test "any float reads back to its last digit" (bits: u64) {
  number = F64.from_bits(bits)
  if not number.is_nan() { expect parse_float("{number}", 1) == number }
}

test "a name reads back exactly, even if it looks like the text around it" {
  name: Name = each(
    "none",
    " name ",
    "sha256 ",
    " \"\\\né ",
    "\r",
    "a\r\n",
    "\u{0}",
    "\u{feff}",
    "\u{2028}",
    "\\u0041",
    "😀",
  )

  job = Job { name, release: Release(1.0, 1.0, 1) }
  record = Record { name, budget: 1.0, delta: 0.5, spent: 0.0, entries: [job], pending: [job] }
  expect parse(write(record)) == record
}

test "another version is refused as that, whatever its checksum" {
  expect parse(forged("ledger 1", "ledger 2")) fails :unknown_version(2)
  expect parse("renyi ledger 10\nanything") fails :unknown_version(10)
}

test "a text that gained or lost anything is damaged" {
  text = body + last_line_for(body)
  expect parse(text) succeeds
  changed: Text = each(
    "",
    body,
    text + "\n",
    text + text,
    " " + text,
    "\u{feff}" + text,
    text.trim_end(),
    text.replace("\n", "\r\n"),
  )

  expect parse(changed) fails :damaged
}

test "a line that saving couldn't write is refused by its number" {
  (from, to, line) = each(
    ("renyi ledger", "other ledger", 1),
    (`"census"`, `""`, 2),
    (`"census"`, "census", 2),
    ("budget 3\n", "", 3),
    ("budget 3", "budget -3", 3),
    ("budget 3", "budget NaN", 3),
    ("delta 0.00001", "delta 1", 4),
    ("spent 1.5", "spent -1", 5),
    ("spent 1.5", "spent much", 5),
    ("entry", "entries", 6),
    ("3000", "9223372036854775808", 6),
    (`"jan"`, `""`, 6),
    (`"jan"`, `"jan" "feb"`, 6),
    (" name none", "", 7),
    ("noise 20 ", "", 7),
  )

  expect parse(forged(from, to)) fails :bad_line(found) and found == line
}

test "an invalid release is refused, with its line and its fault" {
  expect parse(forged("rate 0.005", "rate 1.5")) fails :bad_release(6, :bad_rate)
  expect parse(forged("noise 20", "noise Infinity")) fails :bad_release(7, :bad_noise)
  expect parse(forged("steps 1 ", "steps 0 ")) fails :bad_release(7, :bad_steps)
}

test "a text with too few lines is refused, even with the right checksum" {
  count = each(0..5)
  start = body.lines()[..count].map(line => "{line}\n").join("")
  expect parse(start + last_line_for(start)) fails :bad_line(found) and found == count + 1
}
