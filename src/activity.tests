import system { Disks, FakeDisk }
import unix { FakeProcess }

with Process = FakeProcess.new(), Fs, Disk, Disks, FileInfo, FileControl = FakeDisk.new()

// Adds a process with one thread, whose terminal is /dev/pts/2 and whose descriptor 3 is a pipe.
fn add_process(pid: Int, state: Str, call: Str, children: Str = "") {
  thread: Path = "/proc/{pid}/task/{pid}"
  io.make_folders(thread)
  io.make_folders("/proc/{pid}/fdinfo")
  io.save("{thread}/stat", "{pid} (a) R (b) {state} 1 7 7 34818 7 0\n")
  io.save("{thread}/syscall", call)
  io.save("{thread}/children", children)
  io.save("{thread}/wchan", "anon_pipe_read")
  io.save("/proc/{pid}/fdinfo/0", "pos:\t0\nmnt_id:\t34\nino:\t5\n")
  io.save("/proc/{pid}/fdinfo/3", "pos:\t0\nmnt_id:\t15\nino:\t81234\n")
}

fn activity_in(state: Str, call: Str) -> Activity {
  add_process(7, state, call)
  Process.uname.answer_next(:ok("x86_64"))
  activity_of(7)
}

test "only a read of the terminal is reading" {
  expect activity_in("S", "0 0x0 0x7ffc37f7583f 0x1\n") == :reading
  expect activity_in("S", "0 0x3 0x7ffc37f7583f 0x1\n") == :busy
  expect activity_in("S", "230 0x1 0x1\n") == :busy
  expect activity_in("S", "61 0xffffffffffffffff 0x0\n") == :busy
  expect activity_in("S", "running\n") == :busy
  expect activity_in("R", "0 0x0 0x0\n") == :busy
  expect activity_in("S", "270 0x1 0x7fff1ed95890\n") == :polling
  expect activity_in("S", "270 0x0 0x0\n") == :busy
}

test "a wrapper script's children count" {
  add_process(7, "S", "61 0xffffffffffffffff 0x0\n", children: "8 ")
  add_process(8, "S", "0 0x0 0x0\n")
  Process.uname.answer_next(:ok("x86_64"))
  expect activity_of(7) == :reading
}

test "without /proc, nothing is known" {
  Process.uname.answer_next(:ok(each("x86_64", "vax")))
  expect activity_of(7) == :unknown
}

expect Status.read("7 (a) S 1 7 7 1083436 7 0") == Status { state: 'S', terminal_inode: 303 }
