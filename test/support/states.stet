// State files that both the scenes and the scripts expect, spelled out by hand.

pub const empty_state = `{"used_memory_mib":0,"machines":[],"disks":[]}` + "\n"

// The state of a hypervisor that has only the machine "web".
pub fn just_web(mib: Int, is_running: Bool) -> Text {
  `{"used_memory_mib":`
    + "{if is_running { mib } else { 0 }},"
    + `"machines":[{"name":"web","memory_mib":`
    + "{mib},\"running\":{is_running},"
    + `"snapshots":[]}],"disks":[]}`
    + "\n"
}
