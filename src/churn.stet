// Made-up traffic, which keeps a source busy for a demonstration or a test.
import cli
import random
import tasks
import ./change_log
import ./entries { Entry, Item }

pub type Count = Int where 1 <= it, "must be 1 or more"
pub type BatchSize = Count where it <= 1_000_000, "must be 1,000,000 or less"

pub data Options {
  commits: Count = 100,  // how many commits to make
  batch: BatchSize = 1,  // how many changes go in each, up to 1,000,000
  keys: Count = 1000,    // change keys below this
  pause: Duration = 0s,  // how long to wait after each commit
  seed: Int = 1,         // the same seed makes the same changes
}

pub Options is cli.Cli

const names: List<Text> = ["Infusion pump", "Ventilator", "Defibrillator", "Bed", "Monitor"]
const statuses: List<Text> = ["ready", "in use", "cleaning", "in repair"]

pub fn run(source: Path, options: Options) {
  // Whatever the options are, no commit holds more than a million changes in memory.
  claim before change_log.ChangeLog.append(_, entries) { entries.size <= 1_000_000 }

  log = change_log.open_to_write(source)
  var rng = random.new(options.seed), position = 0
  for _ in 0..options.commits {
    position =
      log.append(List.filled_by(options.batch, _ => change(edit rng, options.keys))).position
    _ = tasks.sleep(options.pause)
  }

  Console.print("committed at position {position}")
}

// One change in four is a delete.
fn change(edit rng: random.Rng, keys: Count) -> Entry {
  key = rng.below(keys)
  if rng.below(4) == 0 { return :delete(key) }

  location = "Room {rng.between(100, 999)}"
  status = statuses[rng.below(statuses.size)]
  :put(key, Item { name: names[key % names.size], location, status })
}
