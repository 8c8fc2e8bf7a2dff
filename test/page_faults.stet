// The system only gives a program a page of memory when it's first written. `claim never allocates`
// can't see that, so this counts the page faults of a built program while sound is flowing.

import io
import reblock { Adapter, Blocks, Route }

const stat_file = "/proc/self/stat"

fn page_faults() -> Int {
  stat = io.read(stat_file)

  // The minor faults are the eighth field after the program's name, which ends with a parenthesis.
  fields = stat.cut_last(')').1 else panic("the name is in parentheses")
  fields.words().get(7)?.to_int() else panic("the count is a number")
}

// Plays enough to go around each ring.
fn faults_while_playing(edit adapter: Adapter<Int>) -> Int {
  var samples = List.filled(512 * adapter.channels(), F32(1))
  before = page_faults()
  for _ in 0..adapter.delay() / 128 + 16 {
    adapter.process(edit samples, (_, _) => {})
  }

  page_faults() - before
}

fn surround(size: Int) -> Adapter<Int> {
  spectral: Route<Int> = :effect(0, Blocks { size, overlap: size / 2 })
  Adapter<Int>.new(:mix([(:dry, 1.0), (spectral, 1.0)]), channels: 8)
}

fn main() -> u8 {
  if not io.exists(stat_file) {
    io.save("{Env.get("SKIP_FILE") else return 1}", "this system doesn't count page faults")
    return 0
  }

  // The first sound also brings in the program's code and stack, so it isn't counted.
  var first = surround(64)
  _ = faults_while_playing(edit first)

  var adapter = surround(65_536)
  faults = faults_while_playing(edit adapter)
  if faults > 0 { Log.line("{faults} page faults while sound was flowing") }
  if faults > 0 { 1 } else { 0 }
}
