// Folders that earlier builds saved, byte for byte.
import codec
import server/scenarios { move_clock, run_command, write_file }
import ../../notices

// `state` is the state file in hex, and `last_line` the end of the log.
pub data OldFolder { state: Str, last_line: Str }

pub fn write_state(hex: Str) {
  write_file("day/state", codec.from_hex(hex) else panic("it's hex"))
}

// Puts a folder in place, and sets the clock to this long after its last notice.
pub fn use_old_folder(folder: OldFolder, time_since: Duration) {
  now = notices.stamp_of(run_command("elsewhere", input: "?").stdout)?.at
    else panic("it's a notice")
  last = notices.stamp_of(folder.last_line)?.at else panic("it's a notice")
  move_clock(last - now + time_since)
  write_state(folder.state)
  write_file("day/log.jsonl", folder.last_line + "\n")
}

// The last build without checksums saved this, with load 1 in the bay for order A.
pub const state_before_checksums =
  "832309b149176ee004864f0ab24d32ab0fd829e2a5e66243433330185aa108b922a7271a4ebb63a4cd8fcef0"
    + "f2a5f9820e539aaf19800c60e0e04141c05a401ef083c2717e6406864120df4eee8cfcbadfd953e400192003"
    + "43433330a10777126f478a485e4d766bee8ce9dfc17be01ef026a4837e64061920034254311ef0f99fb37f64"
    + "0601434333301ef083c2717e640683df30f955d9f946627269646765601400406081717e624254318291a528"
    + "a6192003c0b1d30160"

// The last build without --trust-clock saved this. A had been completed and
// load 2 made for B, both 4 seconds before. Load 2 was marked for dumping at the plant.
pub const before_trust = OldFolder {
  state: "6469737061746368598731d3832309b149176ee00f864f0ab24d32ab0fd829e2a5e66243433330185aa208b9"
    + "22a7271a4ebb63a4cd8fcef0f2a5f9820e539aaf196009601e68ed1828816406e04141c05a401e68ed182881"
    + "6406864120df4eee8cfcbadfd953e400192003434333306083df30f955d9f94141600a19200340820e539aaf"
    + "19600960e0e04142c02bbb1e68ed1828816406864120df4eee8cfcbadfd953e40019200343433330a1077712"
    + "6f478a485e4d766bee8ce9dfc0405b1920034254311e6863f66982640602434333301e68ed182881640683df"
    + "30f955d9f94142600a00406081717e624254318291a528a6192003c0b1d30260",
  last_line: `{"type":"dump","seq":15,"at":"2027-01-07T21:02:30.553Z","load":2,"truck":"T1","reason":"unwanted"}`,
}

// The last build without timed trips saved this, as it sent load 1 to A, which is 20 minutes away.
// A cut to the limit had left B out of reach.
pub const before_trips = OldFolder {
  state: "646973706174636888b52449842309a612b149176ee01e483d6d6281640609874f0ad14ab24d32ab0fd829e2"
    + "a5e66243433330183ce0a20ab922a7275c2d1a4ebb63a4cd8fcef0f2a5f9defa820e539aaf19600960e0e0e0"
    + "4141c05a401e60396d62816406864120df4eee8cfcbadfd953e40019400643433330a10877126f478a485e4d"
    + "766b548bee8ce9dfc1d53583b815b91b5b28c0585e1e48c9f3a98164061e483d6d628164061920034254311e"
    + "60dd00398264060101434333301e60396d6281640683df30f955d9f94141601400e901200300820e539aaf19"
    + "600960e0e0e04142c05a401e0020efc0976406864120df4eee8cfcbadfd953e400192003434333306083df30"
    + "f955d9f9414260183c0040006081717e624254318291a528a6192003c0b1d30160",
  last_line: `{"type":"send","seq":9,"at":"2027-01-07T21:18:45.149Z","load":1,"truck":"T1","order":"A","site":"A","m3":8.00,"arrives":"2027-01-07T21:38:45.149Z","use_by":"2027-01-07T22:18:45.148Z"}`,
}

// The last build without --least-load saved this, as it sent 8 of the 17 m3 that A had ordered.
pub const before_least_load = OldFolder {
  state: "6469737061746368a7e85223842309a612b149176ee01e708e5d9481640608874f0ad14ab24d32ab0fd829e2"
    + "a5e66243433330185ae0a10bb922a7275c2d1a4ebb63417aa4cd8fcef0f2a5f9defa820e539aaf19b00460e0"
    + "e0e0414100c05a401eb8825d948164068844044120a244df4eee8cfcbadfd953e44000e019a40643433330a1"
    + "0877126f478a485e4d766b548bee8ce9dfc1d53585b815b91b5b2800c67ae8c0585e1e70d420b88164061e70"
    + "8e5d94816406011b0046c3231920034254311eb8f83ad68264060101434333301eb8825d9481640684df30f9"
    + "55bb63d9f941416041410a0040006081717e664254318291a528a6192003c0b1d34254328291a528a6192003"
    + "c1ef811eb8825d948164064254338291a528a6192003c1ef811eb8825d948164060160",
  last_line: `{"type":"send","seq":8,"at":"2027-01-07T21:32:42.982Z","load":1,"truck":"T1","order":"A","site":"A","m3":8.00,"arrives":"2027-01-07T21:42:42.982Z","use_by":"2027-01-07T23:02:42.979Z"}`,
}

// The last build that didn't time stops saved this, 33 minutes after it made load 1. That left the
// plant at 5, and A began it at 15 and had just stopped. A takes 40 for a load, and has two to
// come.
pub const before_stops = OldFolder {
  state: "6469737061746368cd1e04f9842309a612b149176ee01e784b0eb4a1680609874f0ad14ab24d32ab0fd829e2"
    + "a5e66243433330185ae0a10bb922a7275c2d1a4ebb63417aa4cd8fcef0f2a5f9defa820e539aaf19b00460e0"
    + "e0e0414100c0ac9d1e2827083ea168068844044120a244df4eee8cfcbadfd953e44000e019600943433330a1"
    + "0877126f478a485e4d766b548bee8ce9dfc1e45a1e0839ae73a168061920034254311e289de57fa268060101"
    + "434333301e2827083ea1680684df30f955bb63d9f941416041410a0040006081717e644254318291a528a619"
    + "2003c0b1d34254328291a528a6192003c1ef811e2827083ea168060160",
  last_line: `{"type":"heard","seq":9,"at":"2027-03-01T09:33:00.123Z","report":{"type":"stopped","order":"A"}}`,
}

// The last build that had a `closing` beside each order's status saved this, with a least load of
// 2. It had made loads 1 to 7 for A to G 25 minutes before, each good for 90. A is working, B has
// stalled and C has stopped, each in mid-load. D, E and F are the same, but closed, E before it
// stalled. G's load is overdue in the bay. H is too small and out of reach, and both start late.
pub const before_activity = OldFolder {
  state: "64697370617463681f495f42842309a612b149176ee01ed889af97a168061836874f0ad14ab24d32ab0fd829"
    + "e2a5e66243433330185a07a80fb922a7275c2dd7371a4ef461bb63a967417a3ba2a4cd8fcef0f2a5f9defa82"
    + "0e539aaf19900160e0e0c04f35e0c067fc4141000060c05a401e98bb083ea168068844044120a244df4eee8c"
    + "fcbadfd953e44000e019200343433330a10a77126f478a485e4d4e53766b548bee8c5696e9dfc1e45a1e78e4"
    + "093ea168061920034254311e9831e67fa268061e0850093ea16806010143433330011e98bb083ea1680684df"
    + "30f955bb63d9f941416041410a004000820e539aaf19c01260e0e0c04f35e0c067fc4142000060c0b33e1ee8"
    + "780a3ea168068844044120a244df4eee8cfcbadfd953e44000e019200343433330a10a77126f478a485e4d4e"
    + "53766b548bee8c5696e9dfc1e45a1ec8a10b3ea168061920034254321ee8eee77fa268061e580d0b3ea16806"
    + "020143433330011ee8780a3ea1680684df30f955bb63d9f941426041420a004000820e539aaf19900160e0e0"
    + "c04f35e0c067fc41430000a102b815fa9b1e38360c3ea168061e88f30d3ea16806c0ac9d1e38360c3ea16806"
    + "8844044120a244df4eee8cfcbadfd953e44000e019200343433330a10a77126f478a485e4d4e53766b548bee"
    + "8c5696e9dfc1e45a1e185f0d3ea168061920034254331e38ace97fa268061ea8ca0c3ea16806030143433330"
    + "011e38360c3ea1680684df30f955bb63d9f941436041430a004000820e539aaf19900160e0e0c09009e0c067"
    + "fc4144000060c02bbb1ef8870e3ea168068844044120a244df4eee8cfcbadfd953e44000e019200343433330"
    + "a10a77126f478a485e4d4e53766b548bee8c5696e9dfc1e45a1ed8b00f3ea168061920034254341ef8fdeb7f"
    + "a268061e681c0f3ea16806040143433330011ef8870e3ea1680684df30f955bb63d9f941446041440a004000"
    + "820e539aaf19c01260e0e0c0b33ee0c067fc4145000060c02bbb1eb8d9103ea168068844044120a244df4eee"
    + "8cfcbadfd953e44000e019200343433330a10a77126f478a485e4d4e53766b548bee8c5696e9dfc1e45a1e98"
    + "02123ea168061920034254351eb84fee7fa268061e286e113ea16806050143433330011eb8d9103ea1680684"
    + "df30f955bb63d9f941456041450a004000820e539aaf19900160e0e0c04f35e0c067fc41460000a102b815fa"
    + "9b1e782b133ea168061ec8e8143ea16806c02bbb1e782b133ea168068844044120a244df4eee8cfcbadfd953"
    + "e44000e019200343433330a10a77126f478a485e4d4e53766b548bee8c5696e9dfc1e45a1e5854143ea16806"
    + "1920034254361e78a1f07fa268061ee8bf133ea16806060143433330011e782b133ea1680684df30f955bb63"
    + "d9f941466041460a004000820e539aaf19900160e0e0c04f35e0c104fb1ea811163ea168064147000060c05a"
    + "401ea811163ea168068844044120a244df4eee8cfcbadfd953e44000e019200343433330a10a77126f478a48"
    + "5e4d4e53766b548bee8c5696e9dfc17be01ea8b4f74fa168061920034254371ea887f37fa26806e007014343"
    + "3330011ea811163ea1680684df30f955bb63d9f941476041470a00410000820e539aaf19900160e0e0c04f35"
    + "e0c104fb1e18a6163ea168064148010160c05a401e18a6163ea168068844044120a244df4eee8cfcbadfd953"
    + "e44000e01864434333306084df30f955bb63d9f941486041481863004100006081717e6e425431832ea091a5"
    + "28a6e0192003c0b1d3425432832ea091a528a6e0192003c0b1d3425433832ea091a528a6e0192003c0b1d342"
    + "5434832ea091a528a6e0192003c0b1d3425435832ea091a528a6e0192003c0b1d3425436832ea091a528a6e0"
    + "192003c0b1d3425437832ea091a528a6e0192003c0b1d30760",
  last_line: `{"type":"stalled","seq":54,"at":"2027-03-01T09:25:04.151Z","order":"B"}`,
}
