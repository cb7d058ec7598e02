expect Temperatures.read("400,612.5,900")?.text() == "400.0,612.5,900.0"
expect Temperatures.read("1,1.1,999999.9,1000000.0")?.text() == "1.0,1.1,999999.9,1000000.0"
expect Temperatures.read("007,0000000000000000000000008.5")?.text() == "7.0,8.5"

test "a ladder has two or more temperatures, which strictly rise" {
  text = each("", ",", "400", "400,", ",400,500", "400,,500", "500,400", "400,400.0", "1,3,2")
  expect Temperatures.read(text) is none
}

test "a kelvin is from 1 to 1,000,000" {
  text = each("0", "0.9", "1000000.1", "1000001", "9223372036854775807", "18446744073709552016")
  expect read_kelvin(text) is none
}

test "a kelvin is in digits, with at most one decimal place" {
  for text in ["400.", ".5", "400.50", "400.05", "4.0.0", "400.x", "+400", "-400", "4e2", "4_00"] {
    expect read_kelvin(text) is none
  }

  expect read_kelvin(each(" 400", "400 ", "400K", "0x10", "NaN", "４００")) is none
}
