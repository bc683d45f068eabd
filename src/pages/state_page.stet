// The page that shows an entry, and the hypervisor as it was just before it.
import markup
import server/http { Request, Response }
import ../access { Operator }
import ../batch { max_entries }
import ../fairness { giving_way }
import ../history { History }
import ../hypervisor { host_memory_mib }
import ../inventory { Inventory }
import ../state { database }
import ./common { entry_cells, entry_table, layout, link, mode_label }

pub type EntryNumber = Int where 1 <= it <= max_entries
pub data BeforeEntry is http.Query { before: EntryNumber }

pub fn show(
  caller: Operator,
  edit out: http.Stream,
  request: Request,
  id: Str,
  point: BeforeEntry,
) {
  out.send(fairness.look_at_earlier_state(caller, () => {
    state_before(database.read(request, state => history.find(state, caller, id)), point.before)
  }))
}

fn state_before(found: History, number: EntryNumber) -> Response {
  history.require_run(found.batch, number)
  [entry] = found.entries([number]) else panic("an entry that has been run can be shown")
  hypervisor = history.hypervisor_after(found.batch, number - 1)
  row: Html = "<tr><td>{entry.entry}</td>{entry_cells(entry)}</tr>"
  layout(
    200,
    "The state before entry {entry.entry}",
    """
      <p>{link(found.summary)}, {mode_label(found.summary.mode)}</p>
      {entry_table([row])}
      {giving_way(() => inventory_tables(Inventory(hypervisor)))}
      """,
  )
}

fn inventory_tables(listed: Inventory) -> Html {
  var machines = List<Html>(), disks = List<Html>()
  for machine in listed.machines {
    var snapshots = List<Html>()
    for saved in machine.snapshots {
      snapshots.push(
        "<div>{saved.name}: {saved.memory_mib.with_commas()} MiB, {power(saved.running)}</div>"
      )
    }

    machines.push("""
      <tr><td>{machine.name}</td><td>{machine.memory_mib.with_commas()} MiB</td>
      <td>{power(machine.running)}</td><td>{snapshots}</td></tr>
      """)
  }

  for disk in listed.disks {
    disks.push("""
      <tr><td>{disk.name}</td><td>{disk.size_gib.with_commas()} GiB</td><td>{disk.attached_to else ""}</td></tr>
      """)
  }

  free_mib = host_memory_mib - listed.used_memory_mib
  """
    <p>The host has {listed.used_memory_mib.with_commas()} MiB used and {free_mib.with_commas()} MiB free.</p>
    <h2>Machines</h2>
    <table><tr><th>Machine</th><th>Memory</th><th>Power</th><th>Snapshots</th></tr>{machines}</table>
    <h2>Disks</h2>
    <table><tr><th>Disk</th><th>Size</th><th>Attached to</th></tr>{disks}</table>
    """
}

fn power(is_running: Bool) -> Str {
  if is_running { "running" } else { "stopped" }
}
