import ./calls

fn file_after(lines: Str) -> Text {
  var hypervisor = Hypervisor()
  for line in lines.split(';') { hypervisor.apply(calls.parse(line)) }
  state_file(hypervisor)
}

test "the state file has every machine, snapshot and disk" {
  file = file_after(
    "create_machine a 64; take_snapshot a s; set_memory a 32; start_machine a;"
      + "create_disk d 5; attach_disk a d; create_disk e 1"
  )
  expect file
    == `{"used_memory_mib":32,"machines":[{"name":"a","memory_mib":32,"running":true,`
      + `"snapshots":[{"name":"s","memory_mib":64,"running":false}]}],`
      + `"disks":[{"name":"d","size_gib":5,"attached_to":"a"},{"name":"e","size_gib":1}]}`
      + "\n"
}

test "the order in which things were made doesn't show" {
  forward = "create_machine a 16; create_machine b 16; take_snapshot a s; take_snapshot a t;"
  backward = "create_machine b 16; create_machine a 16; take_snapshot a t; take_snapshot a s;"
  expect file_after("{forward} create_disk d 1; create_disk e 1")
    == file_after("{backward} create_disk e 1; create_disk d 1")
}
