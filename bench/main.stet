// Times each job on a tape of 2 GB, with 200,000 files. It needs about 5 GB of memory.
import random
import tapefs { Geometry, Tape }

const mebibyte = 1 << 20
const line_size = 1024 * mebibyte

fn timed<E>(job: Str, work: fn() fails E) fails E {
  start = Clock.monotonic()
  work()
  Console.print("{job.pad_end(48)} {(Clock.monotonic() - start).ms()} ms")
}

fn main() {
  geometry = Geometry { block_size: 256 * 1024, index_blocks: 128, data_blocks: 8000 }
  var tape = Tape.new("BENCH1", geometry), rng = random.new(1)
  var volume = tapefs.format(edit tape, Clock.now())
  chunk = List.filled_by(mebibyte, i => u8.wrap(i * 7))

  volume.write(edit tape, "/line", [])
  timed("append 1 GiB, 1 MiB at a time", () => {
    for _ in 0..line_size / mebibyte { volume.append(edit tape, "/line", chunk) }
  })

  timed("read it, 1 MiB at a time", () => {
    for at in 0..line_size by mebibyte {
      _ = volume.files.read_at(edit tape, "/line", at, mebibyte)
    }
  })

  timed("write 200,000 files of 1 KiB in 200 folders", () => {
    for folder in 0..200 {
      volume.make_folder("/{folder}")
      for file in 0..1000 {
        volume.write(edit tape, "/{folder}/{file}.xyz", chunk[..1024])
      }
    }
  })

  timed("read them", () => {
    for n in 0..200_000 {
      _ = volume.files.read(edit tape, "/{n / 1000}/{n % 1000}.xyz")
    }
  })

  timed("overwrite 100,000 random ranges of one file", () => {
    for _ in 0..100_000 {
      volume.write_at(edit tape, "/line", rng.below(line_size), chunk[..100])
    }
  })

  timed("read that file whole", () => { _ = volume.files.read(edit tape, "/line") })
  timed("commit 50 times", () => {
    for n in 0..50 {
      volume.make_folder("/new{n}")
      volume.commit(edit tape, Clock.now())
    }
  })

  timed("close", () => volume.close(edit tape, Clock.now()))
  tape.reload()
  timed("mount", () => { volume = tapefs.mount(edit tape) })
  timed("list every folder", () => {
    for folder in 0..200 { _ = volume.files.list("/{folder}") }
  })

  Console.print("Those two wound {tape.winding} blocks, of {tape.end(:data)} in use.")
  timed("list the history", () => { _ = tapefs.history(edit tape) })

  tape.reload()
  timed("check", () => { _ = tapefs.check(edit tape) })
  Console.print("That wound {tape.winding} blocks.")
  tape.reload()
  var cartridge = Tape.new("BENCH2", geometry)
  timed("copy", () => { _ = tapefs.copy_tape(edit tape, edit cartridge) })
  Console.print("That wound {tape.winding} blocks, and wrote {cartridge.end(:data)}.")

  newest = volume.files.generation().number
  timed("restore a small file from the newest index", () => {
    volume.restore(edit tape, newest, "/0/0.xyz", "/again.xyz")
  })

  timed("restore the long one from 49 indexes back", () => {
    volume.restore(edit tape, 2, "/line", "/line")
  })
}
