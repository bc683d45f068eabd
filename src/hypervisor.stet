// The simulated hypervisor. Each call makes all of its checks before it edits anything, so one that
// is refused changes nothing.
import server/store
import ./calls { Call, DiskGib, MemoryMib, Name }

// The simulated host's size. Only running machines use its memory.
pub const host_memory_mib = 1_048_576
pub const max_machines = 1024
pub const max_disks = 4096
pub const max_snapshots_per_machine = 16

// What a snapshot records of a machine. Disks aren't part of it.
pub data Condition { memory_mib: MemoryMib, is_running: Bool }

fn Condition.used_mib(self) -> Int {
  if @is_running { @memory_mib } else { 0 }
}

pub data Machine { condition: Condition, snapshots: Map<Text, Condition> = Map() }
pub data Disk { size_gib: DiskGib, machine: Text? = none }

type UsedMib = Int where 0 <= it <= host_memory_mib

pub type Hypervisor {
  pub readonly machines: Map<Text, Machine> = Map(),
  pub readonly disks: Map<Text, Disk> = Map(),
  pub readonly used_mib: UsedMib = 0,
}
  // The running machines never have more memory between them than the host has.
  claim @used_mib == @machines.values().sum(machine => {
    if machine.condition.is_running { machine.condition.memory_mib } else { 0 }
  })
  // No disk is left attached to a machine that's gone.
  claim every _, disk in @disks {
    if disk.machine is some(name) { @machines.has(name) }
  }

pub Hypervisor is store.Row

pub fn Hypervisor.new() -> Hypervisor { Hypervisor {} }

pub type Refusal =
  | no_such_machine
  | no_such_disk
  | no_such_snapshot
  | machine_exists
  | disk_exists
  | snapshot_exists
  | machine_running
  | machine_stopped
  | disk_not_attached
  | disk_attached
  | machine_has_disks
  | out_of_memory
  | too_many_machines
  | too_many_disks
  | too_many_snapshots

// Fails with a Refusal.
pub fn Hypervisor.apply(edit self, call: Call) {
  claim succeeds == allows(old self, call)
  claim if succeeds { has_effect(call, old self, self) }
  claim if fails { identical(self, old self) }
  claim if fails Refusal(reason) { is_reason(reason, old self, call) }

  match call {
    :create_machine(machine, memory) => @create_machine(machine, memory)
    :delete_machine(machine) => @delete_machine(machine)
    :start_machine(machine) => @start_machine(machine)
    :stop_machine(machine) => @stop_machine(machine)
    :set_memory(machine, memory) => @set_memory(machine, memory)
    :create_disk(disk, size) => @create_disk(disk, size)
    :delete_disk(disk) => @delete_disk(disk)
    :attach_disk(machine, disk) => @attach_disk(machine, disk)
    :detach_disk(machine, disk) => @detach_disk(machine, disk)
    :take_snapshot(machine, snapshot) => @take_snapshot(machine, snapshot)
    :restore_snapshot(machine, snapshot) => @restore_snapshot(machine, snapshot)
    :delete_snapshot(machine, snapshot) => @delete_snapshot(machine, snapshot)
  }
}

fn Hypervisor.condition_of(self, name: Name) -> Condition {
  @machines.get(name)?.condition else fail Refusal.no_such_machine
}

// Every change to a machine's memory or power is made here, so that none overfills the host.
fn Hypervisor.set_condition(edit self, name: Name, condition: Condition) {
  needed = @used_mib - @condition_of(name).used_mib() + condition.used_mib()
  if needed > host_memory_mib { fail Refusal.out_of_memory }
  edit machine = @machines.get(name) else fail Refusal.no_such_machine
  machine.condition = condition
  @used_mib = needed
}

fn Hypervisor.create_machine(edit self, name: Name, memory_mib: MemoryMib) {
  if @machines.has(name) { fail Refusal.machine_exists }
  if @machines.size >= max_machines { fail Refusal.too_many_machines }
  @machines[name] = Machine { condition: Condition { memory_mib, is_running: false } }
}

fn Hypervisor.delete_machine(edit self, name: Name) {
  if @condition_of(name).is_running { fail Refusal.machine_running }
  if @disks.any((_, disk) => disk.is_attached_to(name)) { fail Refusal.machine_has_disks }
  _ = @machines.swap_remove(name)
}

fn Hypervisor.start_machine(edit self, name: Name) {
  condition = @condition_of(name)
  if condition.is_running { fail Refusal.machine_running }
  @set_condition(name, Condition { ..condition, is_running: true })
}

fn Hypervisor.stop_machine(edit self, name: Name) {
  condition = @condition_of(name)
  if not condition.is_running { fail Refusal.machine_stopped }
  @set_condition(name, Condition { ..condition, is_running: false })
}

fn Hypervisor.set_memory(edit self, name: Name, memory_mib: MemoryMib) {
  @set_condition(name, Condition { ..@condition_of(name), memory_mib })
}

fn Disk.is_attached_to(self, name: Str) -> Bool { @machine is some(holder) and holder == name }

fn Hypervisor.create_disk(edit self, name: Name, size_gib: DiskGib) {
  if @disks.has(name) { fail Refusal.disk_exists }
  if @disks.size >= max_disks { fail Refusal.too_many_disks }
  @disks[name] = Disk { size_gib }
}

fn Hypervisor.delete_disk(edit self, name: Name) {
  disk = @disks.get(name) else fail Refusal.no_such_disk
  if disk.machine is not none { fail Refusal.disk_attached }
  _ = @disks.swap_remove(name)
}

fn Hypervisor.attach_disk(edit self, machine: Name, name: Name) {
  if not @machines.has(machine) { fail Refusal.no_such_machine }
  edit disk = @disks.get(name) else fail Refusal.no_such_disk
  if disk.machine is not none { fail Refusal.disk_attached }
  disk.machine = machine
}

fn Hypervisor.detach_disk(edit self, machine: Name, name: Name) {
  if not @machines.has(machine) { fail Refusal.no_such_machine }
  edit disk = @disks.get(name) else fail Refusal.no_such_disk
  if not disk.is_attached_to(machine) { fail Refusal.disk_not_attached }
  disk.machine = none
}

fn Hypervisor.take_snapshot(edit self, name: Name, snapshot: Name) {
  edit machine = @machines.get(name) else fail Refusal.no_such_machine
  if machine.snapshots.has(snapshot) { fail Refusal.snapshot_exists }
  if machine.snapshots.size >= max_snapshots_per_machine { fail Refusal.too_many_snapshots }
  machine.snapshots[snapshot] = machine.condition
}

fn Hypervisor.restore_snapshot(edit self, name: Name, snapshot: Name) {
  machine = @machines.get(name) else fail Refusal.no_such_machine
  condition = machine.snapshots.get(snapshot) else fail Refusal.no_such_snapshot
  @set_condition(name, condition)
}

fn Hypervisor.delete_snapshot(edit self, name: Name, snapshot: Name) {
  edit machine = @machines.get(name) else fail Refusal.no_such_machine
  if not machine.snapshots.has(snapshot) { fail Refusal.no_such_snapshot }
  _ = machine.snapshots.swap_remove(snapshot)
}

// The rest is only for claims. It says what README.md's table of calls does, and has its own copy
// of each limit, so that a slip in the code can't change it too.

pub spec fn allows(host: Hypervisor, call: Call) -> Bool {
  match call {
    :create_machine(name, _) => not host.machines.has(name) and host.machines.size < 1024
    :delete_machine(name) => host.machines.get(name) is some(machine)
      and not machine.condition.is_running
      and every _, disk in host.disks { disk.machine != some(name) }
    :start_machine(name) => host.machines.get(name) is some(machine)
      and not machine.condition.is_running
      and has_room(host, machine, machine.condition.memory_mib)
    :stop_machine(name) => host.machines.get(name) is some(machine) and machine.condition.is_running
    :set_memory(name, memory) => host.machines.get(name) is some(machine)
      and (not machine.condition.is_running or has_room(host, machine, memory))
    :create_disk(name, _) => not host.disks.has(name) and host.disks.size < 4096
    :delete_disk(name) => host.disks.get(name) is some(disk) and disk.machine is none
    :attach_disk(machine, name) =>
      host.machines.has(machine) and host.disks.get(name) is some(disk) and disk.machine is none
    :detach_disk(machine, name) =>
      host.disks.get(name) is some(disk) and disk.machine == some(machine)
    :take_snapshot(name, snapshot) => host.machines.get(name) is some(machine)
      and not machine.snapshots.has(snapshot)
      and machine.snapshots.size < 16
    :restore_snapshot(name, snapshot) => host.machines.get(name) is some(machine)
      and machine.snapshots.get(snapshot) is some(saved)
      and (not saved.is_running or has_room(host, machine, saved.memory_mib))
    :delete_snapshot(name, snapshot) =>
      host.machines.get(name) is some(machine) and machine.snapshots.has(snapshot)
  }
}

// Whether this is really something that stands in the call's way. There may be several.
pub spec fn is_reason(reason: Refusal, host: Hypervisor, call: Call) -> Bool {
  machine = if machine_needed(call) is some(name) { host.machines.get(name) } else { none }
  disk = if disk_needed(call) is some(name) { host.disks.get(name) } else { none }
  match reason {
    :no_such_machine => machine_needed(call) is not none and machine is none
    :no_such_disk => disk_needed(call) is not none and disk is none
    :no_such_snapshot => call is :restore_snapshot(_, name) | :delete_snapshot(_, name)
      and machine?.snapshots.has(name) == some(false)
    :machine_exists => call is :create_machine(name, _) and host.machines.has(name)
    :disk_exists => call is :create_disk(name, _) and host.disks.has(name)
    :snapshot_exists =>
      call is :take_snapshot(_, name) and machine?.snapshots.has(name) == some(true)
    :machine_running =>
      call is :start_machine(_) | :delete_machine(_) and machine?.condition.is_running == some(true)
    :machine_stopped => call is :stop_machine(_) and machine?.condition.is_running == some(false)
    :disk_not_attached =>
      call is :detach_disk(name, _) and disk is some(found) and found.machine != some(name)
    :disk_attached => call is :attach_disk(_, _) | :delete_disk(_)
      and disk is some(found)
      and found.machine is not none
    :machine_has_disks => call is :delete_machine(name)
      and any _, found in host.disks { found.machine == some(name) }
    :out_of_memory => machine is some(found)
      and memory_needed(found, call) is some(memory_mib)
      and not has_room(host, found, memory_mib)
    :too_many_machines => call is :create_machine(_, _) and host.machines.size >= 1024
    :too_many_disks => call is :create_disk(_, _) and host.disks.size >= 4096
    :too_many_snapshots =>
      call is :take_snapshot(_, _) and machine is some(found) and found.snapshots.size >= 16
  }
}

// The machine that has to exist already, if the call has one.
spec fn machine_needed(call: Call) -> Text? {
  match call {
    :create_machine(_, _) | :create_disk(_, _) | :delete_disk(_) => none
    :delete_machine(name) | :start_machine(name) | :stop_machine(name) => name
    :set_memory(name, _) | :attach_disk(name, _) | :detach_disk(name, _) => name
    :take_snapshot(name, _) | :restore_snapshot(name, _) | :delete_snapshot(name, _) => name
  }
}

spec fn disk_needed(call: Call) -> Text? {
  if call is :delete_disk(name) | :attach_disk(_, name) | :detach_disk(_, name) {
    name
  } else {
    none
  }
}

// The memory that the call would have the machine run with, if it sets that.
spec fn memory_needed(machine: Machine, call: Call) -> Int? {
  match call {
    :start_machine(_) => machine.condition.memory_mib
    :set_memory(_, memory_mib) if machine.condition.is_running => memory_mib
    :restore_snapshot(_, name) if machine.snapshots.get(name) is some(saved) and saved.is_running =>
      saved.memory_mib
    else => none
  }
}

// Whether this machine could run with that much memory, beside the others that are running.
spec fn has_room(host: Hypervisor, machine: Machine, memory_mib: Int) -> Bool {
  own_mib = if machine.condition.is_running { machine.condition.memory_mib } else { 0 }
  host.used_mib - own_mib + memory_mib <= 1 << 20
}

// Whether the call has made its change, and no other.
pub spec fn has_effect(call: Call, was: Hypervisor, now: Hypervisor) -> Bool {
  match call {
    :create_machine(name, memory_mib) => differs_at_machine(was, now, name)
      and now.machines.get(name) is some(machine)
      and machine.condition == Condition { memory_mib, is_running: false }
      and machine.snapshots.is_empty()
    :delete_machine(name) => differs_at_machine(was, now, name) and not now.machines.has(name)
    :start_machine(name) => was.machines.get(name) is some(machine)
      and sets_condition(was, now, name, Condition { ..machine.condition, is_running: true })
    :stop_machine(name) => was.machines.get(name) is some(machine)
      and sets_condition(was, now, name, Condition { ..machine.condition, is_running: false })
    :set_memory(name, memory_mib) => was.machines.get(name) is some(machine)
      and sets_condition(was, now, name, Condition { ..machine.condition, memory_mib })
    :create_disk(name, size_gib) => sets_disk(was, now, name, Disk { size_gib, machine: none })
    :delete_disk(name) => sets_disk(was, now, name, none)
    :attach_disk(machine, name) =>
      was.disks.get(name) is some(disk) and sets_disk(was, now, name, Disk { ..disk, machine })
    :detach_disk(_, name) => was.disks.get(name) is some(disk)
      and sets_disk(was, now, name, Disk { ..disk, machine: none })
    :take_snapshot(name, snapshot) => was.machines.get(name) is some(machine)
      and sets_snapshot(was, now, name, snapshot, machine.condition)
    :restore_snapshot(name, snapshot) => was.machines.get(name) is some(machine)
      and machine.snapshots.get(snapshot) is some(saved)
      and sets_condition(was, now, name, saved)
    :delete_snapshot(name, snapshot) => sets_snapshot(was, now, name, snapshot, none)
  }
}

spec fn differs_at_machine(was: Hypervisor, now: Hypervisor, name: Text) -> Bool {
  identical(now.disks, was.disks) and every other: Text {
    other == name or identical(now.machines.get(other), was.machines.get(other))
  }
}

spec fn sets_condition(was: Hypervisor, now: Hypervisor, name: Text, condition: Condition) -> Bool {
  differs_at_machine(was, now, name)
    and was.machines.get(name) is some(machine)
    and identical(now.machines.get(name), some(Machine { ..machine, condition }))
}

spec fn sets_snapshot(
  was: Hypervisor,
  now: Hypervisor,
  name: Text,
  snapshot: Text,
  saved: Condition?,
) -> Bool {
  differs_at_machine(was, now, name)
    and was.machines.get(name) is some(before)
    and now.machines.get(name) is some(after)
    and after.condition == before.condition
    and after.snapshots.get(snapshot) == saved
    and every other: Text {
      other == snapshot or after.snapshots.get(other) == before.snapshots.get(other)
    }
}

spec fn sets_disk(was: Hypervisor, now: Hypervisor, name: Text, disk: Disk?) -> Bool {
  identical(now.machines, was.machines) and now.disks.get(name) == disk and every other: Text {
    other == name or now.disks.get(other) == was.disks.get(other)
  }
}
