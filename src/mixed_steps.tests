// Random mixes of writes, captures, recopies, compactions and damage.
import server/scenarios { remove_file, run_command }
import ./helpers {
  damage, expect_exact_copy, expect_exact_range_or_refusal, mirror, output_of, path_of_segment,
  put_back, segment_numbers, with_four_segments,
}

with scenarios

// A number picks one of the segments that are there.
type Step =
  | change(seed: u8)
  | capture
  | suspect
  | recopy_and_compact
  | compact
  | damage(u8)
  | remove(u8)
  | back_up
  | put_back(u8)

fn Step.happen(self) {
  numbers = segment_numbers()
  match self {
    :change(seed) => _ = output_of("churn live --commits 1 --batch 20 --keys 61 --seed {seed}")
    :capture => _ = output_of("capture live copy --max-chunk 8")
    :suspect => _ = output_of("recopy live copy 20..30 --chunks 0")
    :recopy_and_compact => {
      _ = output_of("recopy live copy 25..45 --compact-at 2")
      expect segment_numbers().size == 1
    }
    :compact => {
      exported = run_command("export copy")
      expect run_command("compact copy").exit_code == exported.exit_code
      expect run_command("export copy") == exported
      expect segment_numbers().size == if exported.exit_code == 0 { 1 } else { numbers.size }
    }
    :damage(_) | :remove(_) if numbers.is_empty() => {}
    :damage(pick) => damage(path_of_segment(numbers[pick % numbers.size]))
    :remove(pick) => remove_file(path_of_segment(numbers[pick % numbers.size]))
    :back_up => if not numbers.is_empty() { mirror("copy", "backup") }
    :put_back(pick) => {
      saved = segment_numbers("backup")
      put_back(saved[pick % saved.size])
    }
  }
}

// The steps' rows have keys up to 60.
type Bound = Int where 0 <= it <= 70

test "after any mix of steps a ready copy or range is exact, and a capture makes one" (
  steps: [Step; 10],
  a: Bound,
  b: Bound,
) {
  with_four_segments(() => {
    Step.back_up.happen()
    for step in steps {
      step.happen()
      if output_of("status copy").starts_with("ready") { expect_exact_copy() }
      expect_exact_range_or_refusal(min(a, b), max(a, b))
    }

    _ = output_of("capture live copy")
    Step.compact.happen()
    expect run_command("export copy").stdout == output_of("dump live")
    expect output_of("status copy").lines().size == 1
  })
}
