fn Hypervisor.call(edit self, line: Str) { @apply(calls.parse(line)) }

// Returns a hypervisor after these calls, which have semicolons between them and must all succeed.
fn after(lines: Str) -> Hypervisor {
  var hypervisor = Hypervisor {}
  for line in lines.split(';') { hypervisor.call(line) }
  hypervisor
}

// "big" is running and leaves 576 MiB free. "web" is stopped, and has a disk and a snapshot.
fn sample() -> Hypervisor {
  after(
    "create_machine web 1024; start_machine web; take_snapshot web up; stop_machine web;"
      + "create_machine big 1048000; start_machine big;"
      + "create_disk root 20; attach_disk web root; create_disk spare 1"
  )
}

fn expect_refused(hypervisor: Hypervisor, line: Str, reason: Refusal) {
  var tried = copy hypervisor
  expect tried.call(line) fails Refusal(given) and given == reason
  expect tried == hypervisor
}

test "a call that names something missing is refused" {
  line = each(
    "delete_machine x",
    "start_machine x",
    "stop_machine x",
    "set_memory x 16",
    "attach_disk x y",
    "detach_disk x y",
    "take_snapshot x up",
    "restore_snapshot x up",
    "delete_snapshot x up",
  )
  expect_refused(sample(), line, :no_such_machine)
  for other in ["delete_disk x", "attach_disk web x", "detach_disk web x"] {
    expect_refused(sample(), other, :no_such_disk)
  }

  expect_refused(sample(), "restore_snapshot big up", :no_such_snapshot)
  expect_refused(sample(), "delete_snapshot big up", :no_such_snapshot)
}

test "a name can't be used twice" {
  expect_refused(sample(), "create_machine web 16", :machine_exists)
  expect_refused(sample(), "create_disk root 1", :disk_exists)
  expect_refused(sample(), "take_snapshot web up", :snapshot_exists)
}

test "a call is refused if the machine or the disk isn't ready for it" {
  expect_refused(sample(), "start_machine big", :machine_running)
  expect_refused(sample(), "delete_machine big", :machine_running)
  expect_refused(sample(), "stop_machine web", :machine_stopped)
  expect_refused(sample(), "delete_machine web", :machine_has_disks)
  expect_refused(sample(), "delete_disk root", :disk_attached)
  expect_refused(sample(), "attach_disk big root", :disk_attached)
  expect_refused(sample(), "attach_disk web root", :disk_attached)
  expect_refused(sample(), "detach_disk big root", :disk_not_attached)
  expect_refused(sample(), "detach_disk web spare", :disk_not_attached)
}

test "running machines can fill the host's memory, and no more" {
  expect_refused(sample(), "start_machine web", :out_of_memory)
  expect_refused(sample(), "restore_snapshot web up", :out_of_memory)

  var hypervisor = sample()
  hypervisor.call("set_memory web 576")
  hypervisor.call("start_machine web")
  expect hypervisor.used_mib == 1_048_576
  expect_refused(hypervisor, "set_memory web 577", :out_of_memory)

  hypervisor.call("stop_machine big")
  hypervisor.call("set_memory web 577")
  expect hypervisor.used_mib == 577
}

test "a snapshot brings back a machine's memory and power, and leaves its disks alone" {
  saved =
    "create_machine a 64; start_machine a; take_snapshot a s; create_disk d 1; attach_disk a d"
  expect after("{saved}; set_memory a 128; stop_machine a; restore_snapshot a s") == after(saved)
}

test "what's deleted leaves nothing behind" {
  expect after("create_machine a 64; take_snapshot a s; delete_snapshot a s")
    == after("create_machine a 64")
  expect Hypervisor {} == after(
    "create_machine a 64; take_snapshot a s; create_disk d 1;"
      + "attach_disk a d; detach_disk a d; delete_machine a; delete_disk d"
  )
}

test "the host holds 1,024 machines, 4,096 disks and 16 snapshots of each machine" {
  var hypervisor = Hypervisor {}
  for i in 0..1024 { hypervisor.call("create_machine m{i} 16") }
  for i in 0..4096 { hypervisor.call("create_disk d{i} 1") }
  for i in 0..16 { hypervisor.call("take_snapshot m0 s{i}") }
  expect_refused(hypervisor, "create_machine x 16", :too_many_machines)
  expect_refused(hypervisor, "create_disk x 1", :too_many_disks)
  expect_refused(hypervisor, "take_snapshot m0 x", :too_many_snapshots)
  hypervisor.call("take_snapshot m1 x")
}
