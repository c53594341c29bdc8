// Asks Linux, through /proc, whether a release is waiting for someone to type. Silence alone can't
// tell a question from a calculation that has printed "Solving: ".
import io
import unix

pub type Activity =
  | busy     // Something is running, or nothing is waiting for input.
  | reading  // A thread is blocked reading the terminal.
  | polling  // A thread waits on several descriptors, which may include the terminal.
  | unknown  // /proc doesn't say.

// What one thread is doing. `waiting` is for something other than input, such as a child or a lock.
type ThreadState = running | sleeping | waiting | reading | polling | unknown

// Looks at the process and all its descendants.
pub fn activity_of(pid: Int) -> Activity {
  if pid == 0 { return :unknown }
  calls = system_calls() else return :unknown
  var states = List<ThreadState>(), pending: List<Int> = [pid]
  while pending.pop() is some(process) {
    // A process that ends meanwhile makes this fail too, and the next look will be without it.
    _ = survey(process, calls, edit states, edit pending) catch _ { return :unknown }
  }

  activity_from(states)
}

fn activity_from(states: [ThreadState]) -> Activity {
  claim if states.has(:running) { result == :busy }
  claim if result == :reading { states.has(:reading) }

  if states.has(:running) { return :busy }

  // A thread may always be reading keys, while the one that asks questions is between two of them.
  if states.has(:reading) {
    return if states.has(:sleeping) { :unknown } else { :reading }
  }

  if states.has(:polling) { return :polling }
  if states.has(:unknown) { :unknown } else { :busy }
}

fn survey(pid: Int, calls: SystemCalls, edit states: List<ThreadState>, edit children: List<Int>) {
  for thread in io.list_names("/proc/{pid}/task").filter_map(name => name.to_int()) {
    states.push(thread_state(pid, thread, calls))
    listed = io.read_text("/proc/{pid}/task/{thread}/children")
    children.append(listed.words().filter_map(word => word.to_int()))
  }
}

fn thread_state(pid: Int, thread: Int, calls: SystemCalls) -> ThreadState {
  status = Status.read(io.read("/proc/{pid}/task/{thread}/stat")) else return :unknown
  if status.state is 'R' | 'D' { return :running }
  if status.state != 'S' { return :waiting }

  // This needs the right to trace the process, which a hardened system may withhold.
  report = io.read_text("/proc/{pid}/task/{thread}/syscall") catch _ { return :unknown }
  (number, first_argument) = parse_call(report) else return :running
  if calls.sleeps.has(number) { return :sleeping }

  // With no descriptors, select is just a way to sleep.
  if calls.polls.has(number) {
    return if first_argument == 0 { :sleeping } else { :polling }
  }

  if not calls.reads.has(number) { return :waiting }
  descriptor = first_argument else return :unknown
  if inode_in(io.read_text("/proc/{pid}/fdinfo/{descriptor}")) == status.terminal_inode {
    return :reading
  }

  // What isn't a pipe may be the terminal by its other name, /dev/tty.
  if io.read_text("/proc/{pid}/task/{thread}/wchan").contains("pipe") { :waiting } else { :unknown }
}

// The numbers of the system calls that read, that wait for descriptors and that sleep.
data SystemCalls { reads: List<Int>, polls: List<Int>, sleeps: List<Int> }

fn system_calls() -> SystemCalls? {
  :ok(machine) = Process.uname(:machine) else return none
  match machine {
    "x86_64" => SystemCalls {
      reads: [0, 19],
      polls: [7, 23, 232, 270, 271, 281, 441],
      sleeps: [35, 230],
    }
    "aarch64" | "riscv64" => SystemCalls {
      reads: [63, 65],
      polls: [22, 72, 73, 441],
      sleeps: [101, 115],
    }
    else => none
  }
}

// `terminal_inode` is that of the process's controlling terminal in /dev/pts.
data Status { state: u8, terminal_inode: Int }

// Reads /proc/PID/stat. The program's name comes before the state, and may have any bytes in it.
fn Status.read(stat: [u8]) -> Status? {
  fields = (try stat.cut_last(')').1).words().list()
  device = try (try fields.get(4)).to_int()
  minor = (device & 0xff) | ((device >> 12) & 0xfff00)

  // The kernel numbers the inode of /dev/pts/N as N + 3.
  Status { state: try (try fields.first()).first(), terminal_inode: minor + 3 }
}

// Reads /proc/PID/syscall, which says just "running" unless the thread is blocked. Returns the
// call's number, and its first argument if that's small enough to be a descriptor.
fn parse_call(report: Str) -> (Int, Int?)? {
  fields = report.words().list()
  number = try (try fields.first()).to_int()
  (number, (try fields.get(1)).trim_prefix("0x").parse_digits(16))
}

fn inode_in(fdinfo: Str) -> Int? {
  line = try fdinfo.lines().first_where(line => line.starts_with("ino:"))
  line.trim_prefix("ino:").trim().to_int()
}
