const lifetime = "2020-09-01T00:00:00Z 2020-12-01T00:00:00Z"

test "a tag's details are checked" {
  expect parse_request("TAG t SWTH 4294967295 1000 {lifetime}") is :register(_, :tag(_))
  expect parse_request("TAG t SWTH 0 600000 {lifetime}") is :register(_, :tag(_))
  expect parse_request("TAG t SWTH 42 9700") fails :args
  expect parse_request("TAG t=1 SWTH 42 9700 {lifetime}") fails :name
  expect parse_request("TAG t SWTH {each("-1", "4294967296", "x")} 9700 {lifetime}") fails :code
  expect parse_request("TAG t SWTH 42 {each("999", "600001", "9.7")} {lifetime}") fails :interval
  expect parse_request("TAG t SWTH 42 9700 yesterday 2020-12-01T00:00:00Z") fails :time
  expect parse_request("TAG t SWTH 42 9700 2020-12-01T00:00:00Z 2020-12-01T00:00:00Z") fails :order
}

test "a site has to be on the globe" {
  expect parse_request("SITE cape -90 180") is :register(_, :site(_))
  expect parse_request(
    "SITE cape {each("90.1 0", "0 -180.1", "NaN 0", "0 inf", "N W")}"
  ) fails :position
}

test "a detection's details are checked" {
  hit = "HIT 2020-09-01T06:30:00.250Z 42"
  expect parse_message("{hit} -200 359")
    is :hit(Detection { reception: Reception { antenna: some(359), .. }, .. })
  expect parse_message("{hit} 100 -")
    is :hit(Detection { reception: Reception { antenna: none, .. }, .. })
  expect parse_message("{hit} {each("-201", "101", "loud")} 0") fails :signal
  expect parse_message("{hit} -80 {each("-1", "360", "N")}") fails :antenna
  expect parse_message("{hit} -80") fails :args
}

test "no line makes the parser panic" (line: List<u8>) {
  _ = parse_login(line) catch _ {}
  _ = parse_request(line) catch _ {}
  _ = parse_message(line) catch _ {}
}
