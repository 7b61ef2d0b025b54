// What the command does when it can't read or write. Its other tests are in test/commands/.
import system { FakeDisk, FakeEnv, FakeStdin, FakeStdout }
import server/scenarios { CommandResult, start_command }
import /test/commands/tool { ratio, sigstep, with_samples }

shared type FakeStderr { text: Text = "" }

FakeStderr is Stderr {
  fn write(edit self, bytes: [u8]) -> Stderr.write {
    @text.add(bytes.utf8_lossy())
    :done
  }
}

test "something that isn't there exits with 2" with scenarios {
  expect sigstep("run a.sig none.csv", ratio)
    == CommandResult { exit_code: 2, stderr: "sigstep: \"none.csv\": no such file or folder\n" }
  expect sigstep("run a.sig - --block b", ratio)
    == CommandResult { exit_code: 2, stderr: "sigstep: there's no block `b`\n" }
  expect sigstep("run a.sig - --show z", ratio)
    == CommandResult { exit_code: 2, stderr: "sigstep: there's no signal `z`\n" }
}

test "a reader that goes away ends the tool with 141" with scenarios {
  with_samples(() => {
    process = start_command("run turbine.sig gust.csv")
    process.close_output()
    expect process.wait_for_exit(1m) == 141
  })
}

test "lost output is reported once and exits with 2, whatever else stops the run"
    with Env = FakeEnv.new(),
      Fs, Disk, FileInfo, FileControl = FakeDisk.new(),
      Stdin = FakeStdin.new([]),
      Stdout, Console = FakeStdout.new(),
      Stderr = FakeStderr {} {
  (ending, complaint) = each(
    ("", ""),
    ("0\n4\n", "divides by zero"),
    ("many\n", "its cell has `many`"),
    ("1,2\n", "the row has 2 cells"),
    ("\n4\n", "the row is empty"),
    ("\"4\n", "a quote isn't closed"),
  )
  (row_count, is_lost) = (each(0, 1, 3), each(false, true))
  Fs.files["ratio.sig"] = copy ratio.bytes
  Env.arguments = ["run", "ratio.sig", "-"]
  Stdin.input = concat(["x\n", "2\n".repeat(row_count), ending])
  Stdout.lost = is_lost

  expect main() == if is_lost { 2 } else if ending == "" { 0 } else { 3 }
  expect Stderr.text.count("standard output") == if is_lost { 1 } else { 0 }
  expect Stderr.text.contains(complaint)
  if not is_lost { expect Stdout.out == "y\n{"0.5\n".repeat(row_count)}".bytes }
}

test "a table that can't be read doesn't hide lost output"
    with Env = FakeEnv.new(),
      Fs, Disk, FileInfo, FileControl = FakeDisk.new(),
      Stdin = FakeStdin.new("x\n2\n"),
      Stdout, Console = FakeStdout { lost: true },
      Stderr = FakeStderr {} {
  Fs.files["ratio.sig"] = copy ratio.bytes
  Env.arguments = ["run", "ratio.sig", "-"]
  Stdin.read_into.answer_next(:failed(:denied))
  expect main() == 2
  expect Stderr.text.lines().map(line => Text(line.split('"').get(1) else ""))
    == ["standard input", "standard output"]
}
