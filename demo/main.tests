import system { FakeLog, FakeStdout }

test "each device gets its most specific driver, a tie, or none" {
  var stdout = FakeStdout.new()
  code = with Console = edit stdout, Log = FakeLog.new() { main() }
  expect code == 0
  printed = stdout.out.utf8_lossy()
  expect printed.lines().filter(line => not line.starts_with(" ")) == [
    "pci:v8086d15F3sv17AAsd22D8bc02sc00: load lark_ethernet",
    "pci:v10DEd25A0sv17AAsd22D8bc03sc00: load plain_display",
    "usb:v046Dp0825ic0E: a tie, so ask the owner",
    "usb:v054Cp0010d2107: load early_robin_reader",
    "acpi:LID0001:PNP0C0D:: load lid_switch",
    "i2c:ELAN0678: no driver",
    "i2c:OTTR0678 and acpi:OTTR0678:PNP0C50:: load otter_touchpad",
  ]
}
