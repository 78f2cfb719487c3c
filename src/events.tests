test "each event is read" {
  expect parse("7 gw0 41 boot") == Entry { process: "7 gw0 41", event: :boot }
  expect parse("7 gw0 41 start a").event == :start("a")
  expect parse("7 gw0 41 pass a").event == :passed("a")
  expect parse("7 gw0 41 fail a").event == :failed("a")
  expect parse("7 gw0 41 skip a").event == :skipped("a")
  expect parse("7 gw0 41 exit").event == :exit
  expect parse("7 gw0 41 crash SIGSEGV").event == :crash
}

test "a test's name keeps the spaces inside it, and not those around it" {
  expect parse("7 gw0 41 pass  sums [1, 2] é \r").event == :passed("sums [1, 2] é")
}

test "a malformed event says what's wrong" {
  expect parse(each("", "7", "7 gw0 41", "7 gw0 41 ", "7  gw0 41 boot")) fails :missing_field
  expect parse("7 gw0 start a") fails :bad_pid
  expect parse("7 gw0 41 passed a") fails :unknown_event
  expect parse("7 gw0 41 pass  ") fails :missing_test
  expect parse(concat(["7 gw0 41 pass ", [u8(0xff)]])) fails :not_utf8
}

test "an event is found after other output, even if that isn't text" {
  expect event_text("collected 12 items") is none
  expect event_text("12:00:01 ..@ranbefore 7 gw0 41 boot") == "7 gw0 41 boot".bytes
  expect event_text(concat([[u8(0xff)], "@ranbefore x"])) == "x".bytes
}

test "only the last event of a torn line is read" {
  line = "@ranbefore 7 gw0 41 pass te@ranbefore 7 gw1 42 boot"
  expect torn_texts(line) == ["7 gw0 41 pass te".bytes]
    and event_text(line) == "7 gw1 42 boot".bytes
  expect torn_texts("..@ranbefore 7@ranbefore @ranbefore 7 gw1 42 boot") == ["7".bytes, "".bytes]
  expect event_text("@ranbefore 7@ranbefore 8@ranbefore 9") == "9".bytes
  expect torn_texts(each("@ranbefore 7 gw1 42 boot", "collected 12 items")).is_empty()
}

test "a damaged event names a process only if its ID is known to be whole" {
  expect process_named(each("7 gw0 41 ", "7 gw0 41 boot.", "7 gw0 41 pass a b")) == "7 gw0 41"
  expect process_named(concat(["7 gw0 41 crash ", [u8(0xff)]])) == "7 gw0 41"
  expect process_named(each("", "7 gw0", "7 gw0 41")) is none
}

test "what's left of an event after a tear in its marker names its process" {
  word = each(event_words)
  expect parse("7 gw0 41 {word} a").process == "7 gw0 41"
  expect processes_in("{each("", " ", "12:00:01 efore ")}7 gw0 41 {word}\r") == ["7 gw0 41"]
}
