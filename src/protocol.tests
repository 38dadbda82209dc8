expect parse_greeting("committee Secret") == :committee("Secret")
expect parse_greeting("ENTER LASER 1") fails :unknown_command

expect parse_command(" enter  Laser gbr1 2") == :enter("LASER", ["GBR1", "2"])
expect parse_command(each("", " ", "HOIST")) fails :unknown_command
expect parse_command([0xff]) fails :unknown_command

test "a command with missing, extra or malformed arguments is refused" {
  line = each("ENTER", "ENTER LASER", "ENTER LASER 1,2", "WITHDRAW", "WITHDRAW 1 2")
  expect parse_command(line) fails :bad_arguments
}
