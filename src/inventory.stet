// The state file, which lists what a batch left in its hypervisor. Everything is sorted by name, so
// two batches have the same file exactly if they reached the same state.
import json { Json }
import ./hypervisor { Hypervisor, Machine }

pub data Inventory is Json {
  used_memory_mib: Int,
  machines: List<ListedMachine>,
  disks: List<ListedDisk>,
}

pub data ListedMachine {
  name: Text,
  memory_mib: Int,
  running: Bool,
  snapshots: List<ListedSnapshot>,
}

pub data ListedSnapshot { name: Text, memory_mib: Int, running: Bool }
pub data ListedDisk { name: Text, size_gib: Int, attached_to: Text? }

fn list_machine(name: Str, machine: Machine) -> ListedMachine {
  snapshots = machine.snapshots.map((snapshot, condition) => ListedSnapshot {
    name: snapshot,
    memory_mib: condition.memory_mib,
    running: condition.is_running,
  })

  ListedMachine {
    name,
    memory_mib: machine.condition.memory_mib,
    running: machine.condition.is_running,
    snapshots: snapshots.sorted_by(snapshot => snapshot.name[..]),
  }
}

pub fn Inventory.new(hypervisor: Hypervisor) -> Inventory {
  machines = hypervisor.machines.map(list_machine)
  disks = hypervisor.disks.map((name, disk) => ListedDisk {
    name,
    size_gib: disk.size_gib,
    attached_to: disk.machine,
  })

  Inventory {
    used_memory_mib: hypervisor.used_mib,
    machines: machines.sorted_by(machine => machine.name[..]),
    disks: disks.sorted_by(disk => disk.name[..]),
  }
}

pub fn state_file(hypervisor: Hypervisor) -> Text { "{json.encode(Inventory(hypervisor))}\n" }
