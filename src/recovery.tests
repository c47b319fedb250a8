// Commits that lie beyond the source's head, because it was put back or their writer failed.
import server/scenarios { CommandResult, read_file_bytes, run_command, write_file }
import ./helpers { expect_exact_copy, output_of, refusal_of, with_source }

with scenarios

const header = "key,name,location,status\n"

fn bytes_of(path: Str) -> List<u8> { read_file_bytes(path) else panic("there's such a file") }

test "a write after an old head is put back keeps the later commits" {
  with_source(() => {
    _ = output_of("put live 1 a b c")
    old_head = bytes_of("live/head")
    for key in [2, 3] { _ = output_of("put live {key} a b c") }
    write_file("live/head", old_head)
    expect output_of("dump live") == header + "1,a,b,c\n"

    expect run_command("put live 4 a b c") == CommandResult {
      stdout: "committed at position 4\n",
      stderr: "weave: recovered 2 commits from beyond the source's head\n",
    }

    expect output_of("dump live") == header + "1,a,b,c\n2,a,b,c\n3,a,b,c\n4,a,b,c\n"
  })
}

test "a copy that's ahead of an old head carries on with no recopy, after the next write" {
  with_source(() => {
    _ = output_of("put live 1 a b c")
    old_head = bytes_of("live/head")
    for key in [2, 3] { _ = output_of("put live {key} a b c") }
    _ = output_of("capture live copy")
    write_file("live/head", old_head)
    expect refusal_of("capture live copy").contains("doesn't continue this copy")

    expect run_command("put live 4 a b c").exit_code == 0
    expect output_of("capture live copy") == "ready at position 6, with 4 rows\n"
    expect_exact_copy()
  })
}
