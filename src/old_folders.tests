// Folders that earlier builds saved, byte for byte.
import codec
import server/scenarios { move_clock, run_command, write_file }
import ./notices

// `state` is the state file in hex, and `last_line` the end of the log.
pub data OldFolder { state: Str, last_line: Str }

pub fn write_state(hex: Str) {
  write_file("day/state", codec.from_hex(hex) else panic("it's hex"))
}

// Puts a folder in place, and sets the clock to this long after its last notice.
pub fn use_old_folder(folder: OldFolder, time_since: Duration) {
  now = notices.stamp_of(run_command("day", input: "?").stdout)?.at else panic("it's a notice")
  last = notices.stamp_of(folder.last_line)?.at else panic("it's a notice")
  move_clock(last - now + time_since)
  write_state(folder.state)
  write_file("day/log.jsonl", folder.last_line + "\n")
}

// The last build without checksums saved this, with load 1 in the bay for order A.
pub const state_before_checksums =
  "832309b149176ee004864f0ab24d32ab0fd829e2a5e66243433330185aa108b922a7271a4ebb63a4cd8fcef0"
    + "f2a5f9820e539aaf19800c60e0e04141c05a401ef083c2717e6406864120df4eee8cfcbadfd953e400192003"
    + "43433330a10777126f478a485e4d766bee8ce9dfc17be01ef026a4837e64061920034254311ef0f99fb37f64"
    + "0601434333301ef083c2717e640683df30f955d9f946627269646765601400406081717e624254318291a528"
    + "a6192003c0b1d30160"

// The last build without --trust-clock saved this. A had been completed and
// load 2 made for B, both 4 seconds before. Load 2 was condemned at the plant.
pub const before_trust = OldFolder {
  state: "6469737061746368598731d3832309b149176ee00f864f0ab24d32ab0fd829e2a5e66243433330185aa208b9"
    + "22a7271a4ebb63a4cd8fcef0f2a5f9820e539aaf196009601e68ed1828816406e04141c05a401e68ed182881"
    + "6406864120df4eee8cfcbadfd953e400192003434333306083df30f955d9f94141600a19200340820e539aaf"
    + "19600960e0e04142c02bbb1e68ed1828816406864120df4eee8cfcbadfd953e40019200343433330a1077712"
    + "6f478a485e4d766bee8ce9dfc0405b1920034254311e6863f66982640602434333301e68ed182881640683df"
    + "30f955d9f94142600a00406081717e624254318291a528a6192003c0b1d30260",
  last_line: `{"type":"dump","seq":15,"at":"2027-01-07T21:02:30.553Z","load":2,"truck":"T1","reason":"unwanted"}`,
}

// The last build without timed trips saved this, as it sent load 1 to A, which is 20 minutes away.
// A cut to the limit had left B out of reach.
pub const before_trips = OldFolder {
  state: "646973706174636888b52449842309a612b149176ee01e483d6d6281640609874f0ad14ab24d32ab0fd829e2"
    + "a5e66243433330183ce0a20ab922a7275c2d1a4ebb63a4cd8fcef0f2a5f9defa820e539aaf19600960e0e0e0"
    + "4141c05a401e60396d62816406864120df4eee8cfcbadfd953e40019400643433330a10877126f478a485e4d"
    + "766b548bee8ce9dfc1d53583b815b91b5b28c0585e1e48c9f3a98164061e483d6d628164061920034254311e"
    + "60dd00398264060101434333301e60396d6281640683df30f955d9f94141601400e901200300820e539aaf19"
    + "600960e0e0e04142c05a401e0020efc0976406864120df4eee8cfcbadfd953e400192003434333306083df30"
    + "f955d9f9414260183c0040006081717e624254318291a528a6192003c0b1d30160",
  last_line: `{"type":"send","seq":9,"at":"2027-01-07T21:18:45.149Z","load":1,"truck":"T1","order":"A","site":"A","m3":8.00,"arrives":"2027-01-07T21:38:45.149Z","use_by":"2027-01-07T22:18:45.148Z"}`,
}

// The last build without --least-load saved this, as it sent 8 of the 17 m3 that A had ordered.
pub const before_least_load = OldFolder {
  state: "6469737061746368a7e85223842309a612b149176ee01e708e5d9481640608874f0ad14ab24d32ab0fd829e2"
    + "a5e66243433330185ae0a10bb922a7275c2d1a4ebb63417aa4cd8fcef0f2a5f9defa820e539aaf19b00460e0"
    + "e0e0414100c05a401eb8825d948164068844044120a244df4eee8cfcbadfd953e44000e019a40643433330a1"
    + "0877126f478a485e4d766b548bee8ce9dfc1d53585b815b91b5b2800c67ae8c0585e1e70d420b88164061e70"
    + "8e5d94816406011b0046c3231920034254311eb8f83ad68264060101434333301eb8825d9481640684df30f9"
    + "55bb63d9f941416041410a0040006081717e664254318291a528a6192003c0b1d34254328291a528a6192003"
    + "c1ef811eb8825d948164064254338291a528a6192003c1ef811eb8825d948164060160",
  last_line: `{"type":"send","seq":8,"at":"2027-01-07T21:32:42.982Z","load":1,"truck":"T1","order":"A","site":"A","m3":8.00,"arrives":"2027-01-07T21:42:42.982Z","use_by":"2027-01-07T23:02:42.979Z"}`,
}

// The last build that didn't time stops saved this, 33 minutes after it made load 1. That left the
// plant at 5, and A began it at 15 and had just stopped. A takes 40 for a load, and has two to
// come.
pub const before_stops = OldFolder {
  state: "6469737061746368cd1e04f9842309a612b149176ee01e784b0eb4a1680609874f0ad14ab24d32ab0fd829e2"
    + "a5e66243433330185ae0a10bb922a7275c2d1a4ebb63417aa4cd8fcef0f2a5f9defa820e539aaf19b00460e0"
    + "e0e0414100c0ac9d1e2827083ea168068844044120a244df4eee8cfcbadfd953e44000e019600943433330a1"
    + "0877126f478a485e4d766b548bee8ce9dfc1e45a1e0839ae73a168061920034254311e289de57fa268060101"
    + "434333301e2827083ea1680684df30f955bb63d9f941416041410a0040006081717e644254318291a528a619"
    + "2003c0b1d34254328291a528a6192003c1ef811e2827083ea168060160",
  last_line: `{"type":"heard","seq":9,"at":"2027-03-01T09:33:00.123Z","report":{"type":"stopped","order":"A"}}`,
}
