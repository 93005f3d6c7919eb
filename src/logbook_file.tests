import system { FakeDisk }
import unix { FileControl }
import ./logbook { with_days }

with Fs, Disk, FileInfo, FileControl = FakeDisk.new()

fn open_log() -> (LogbookFile, Logbook) { open(Location { folder: ".", path: "log" }) }

fn save_days(count: Int) {
  var (file, _) = open_log()
  file.save(with_days(count))
}

fn reopened() -> Logbook { open_log().1 }

test "a missing logbook is empty, and what's saved is read back in order" {
  expect reopened() == Logbook.new()
  save_days(3)
  expect reopened() == with_days(3) and reopened().rows.keys() == [0, 1, 2]
  expect Fs.files.keys() == ["log"]
}

test "a damaged logbook is refused, and left as it was" {
  good = encode(with_days(3))
  contents = each<List<u8>>("hello".bytes, good[..good.size / 2], [])
  Fs.files["log"] = contents
  expect open_log() fails Refusal.damaged
  expect Fs.files["log"] == contents
}

test "a folder can't be opened as a logbook" {
  io.make_folders("log")
  expect open_log() fails Refusal.cant_open(_)
}

test "a logbook is in use from when it's opened, through good and failed saves, until it's dropped" {
  var (file, _) = open_log()
  expect open_log() fails Refusal.in_use
  file.save(with_days(1))
  expect open_log() fails Refusal.in_use

  Fs.free_bytes = 0
  expect file.save(with_days(2)) fails io.Error { reason: :full, .. }
  expect open_log() fails Refusal.in_use
  expect Fs.files.keys() == ["log"]

  _ = take file
  expect reopened() == with_days(1)
}

test "a save puts back a logbook that was removed, but spares one that another game has made since" {
  var (file, _) = open_log()
  io.remove("log")
  file.save(with_days(1))
  io.save("log", io.read("log"))
  file.save(with_days(2))
  expect decode(io.read("log")) == with_days(2)

  io.remove("log")
  var (second, _) = open_log()
  second.save(with_days(3))
  expect file.save(with_days(4)) fails io.Error { reason: :busy, .. }
  _ = take second
  expect file.save(with_days(4)) fails io.Error { reason: :changed, .. }
  expect reopened() == with_days(3)
}

test "a power cut leaves the old logbook or the new, and the new once a save has returned" {
  Fs.supports_swaps = each(true, false)
  save_days(1)
  Disk.power_loss_after = each(0..10)
  is_saved = {
    save_days(2)
    true
  } catch _ {
    false
  }

  Disk.restart(each(0..10))
  expect reopened() == with_days(2) or (not is_saved and reopened() == with_days(1))
}

test "a swap that fails is reported as the disk's fault, and leaves the old logbook" {
  var (file, _) = open_log()
  FileControl.swap_in.answer_next(:failed(:other))
  expect file.save(with_days(1)) fails io.Error { reason: :other, .. }
  expect decode(io.read("log")) == Logbook.new() and io.list_names(".") == ["log"]
}

test "whichever calls of a save fail, the next save works, and no other game gets in" {
  Fs.supports_swaps = each(true, false)
  var (file, _) = open_log()
  good_calls = each(0..40)
  Fs.failing_calls = each<List<Int>>([good_calls], [good_calls, 0, 0, 0])
  file.save(with_days(1)) catch _ {}
  if good_calls == 39 { expect Fs.failing_calls.size > 0 }
  Fs.failing_calls = []

  expect open_log() fails Refusal.in_use
  file.save(with_days(2))
  expect decode(io.read("log")) == with_days(2) and io.list_names(".") == ["log"]
}

// What the player might put in the logbook's place. `one_bit_off` is as long as the game's own.
type Contents = backup | notes | empty | exact_copy | older_copy | one_bit_off

type Step = save | copy_in(Contents) | move_in(Contents) | remove

test "a save replaces only what the game last kept, whatever the player has done" (steps: [Step]) {
  Fs.supports_swaps = each(true, false)
  var (file, _) = open_log()
  var older = io.read("log"), kept = io.read("log"), saves = 0
  var expected: List<u8>? = kept
  for step in steps {
    match step {
      :save => {
        saves += 1
        logbook = with_days(saves % 3)
        if expected is none or expected == kept {
          file.save(logbook)
          (older, kept, expected) = (kept, encode(logbook), encode(logbook))
        } else {
          expect file.save(logbook) fails io.Error { reason: :changed, .. }
        }
      }
      :copy_in(what) | :move_in(what) => {
        contents: List<u8> = match what {
          :backup => encode(with_days(4))
          :notes => "my notes".bytes
          :empty => []
          :exact_copy => kept
          :older_copy => older
          :one_bit_off => concat([kept[..kept.size - 1], [kept[kept.size - 1] ^ 1]])
        }

        if step is :move_in(_) { io.save("log", contents) } else { Fs.write_file("log", contents) }
        expected = contents
      }
      :remove => {
        io.remove("log")
        expected = none
      }
    }

    expect Fs.files.get("log") == expected
    expect io.list_names(".").all(name => name == "log")
  }
}
