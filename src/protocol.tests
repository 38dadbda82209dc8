expect parse_greeting("committee Secret") == :committee("Secret")
expect parse_greeting("ENTER LASER 1") fails :unknown_command

expect parse_request(" enter  Laser gbr1 2") == :change(:enter("LASER", ["GBR1", "2"]))
expect parse_request("schedule a next b c") == :change(:schedule("A", none, ["B", "C"]))
expect parse_request(each("", " ", "HOIST")) fails :unknown_command
expect parse_request([0xff]) fails :unknown_command

test "a command with missing, extra or malformed arguments is refused" {
  lines = [
    "ENTER",
    "ENTER LASER",
    "ENTER LASER 1,2",
    "WITHDRAW",
    "WITHDRAW 1 2",
    "RENUMBER",
    "RENUMBER 1",
    "RENUMBER 1 2 3",
    "RENUMBER 1/2 3",
    "RENUMBER 1 {"2".repeat(33)}",
    "ORDER A",
    "POSTPONE A +600",
    "RESUME A",
    "DELAY A",
    "DELAY A NEXT",
    "FLAG A",
    "FLAG A RED",
    "FLAG A Z U",
    "RECALL A",
    "CLEAR",
    "PENALIZE A",
    "PARDON A",
    "PENALTIES",
    "PENALTIES A 1",
    "GENERAL_RECALL A 1",
    "SEQUENCE 3 2",
    "SEQUENCE 3 3 1",
    "SEQUENCE 1 2 3",
    "SEQUENCE 2 1 0",
    "GAP 0",
    "GAP -1",
    "GAP 86401",
    "SCHEDULE A +600",
    "SCHEDULE A noon LASER",
  ]
  for line in lines { expect parse_request(line) fails :bad_arguments }
}

test "any line is either read or refused" (line: List<u8>) {
  _ = parse_greeting(line) catch _ {}
  _ = parse_request(line) catch _ {}
}
