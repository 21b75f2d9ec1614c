test "a server is a host, and whatever follows it" {
  expect Server.of("gate") == Server { text: "gate", host: "gate", after_host: [] }
  expect Server.of("[fd00::5]:2200").host == "fd00::5"
  expect Server.of("gate:1:2").after_host == ["1", "2"]
  expect Server.of(each("[fd00::5", "[fd00::5]2200")).host is none
}

test "a forward may have an address, a destination or both" {
  expect Forward.of("-D", "1")
    == Forward { flag: "-D", text: "-D 1", listens: Listens { address: none, port: "1" } }

  both = Forward.of("-L", "[::1]:1:[fd00::5]:2")
  expect both.listens == Listens { address: "::1", port: "1" }
  expect both.dials == Dials { host: "fd00::5", port: "2" }

  neither = Forward.of("-L", each("1:2:3:4:5", "1:[::1:2"))
  expect neither.listens is none and neither.dials is none
}
