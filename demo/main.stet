// A survey tape's life: it's written, corrected, interrupted, and read again years later.
import tapefs { Files, Geometry, Tape }

fn print_folder(files: Files, path: Str) {
  for entry in files.list(path) {
    match entry.kind {
      :file(info) => {
        Console.print(
          "  {path}/{entry.name}, {info.size} bytes{if info.is_pinned { ", pinned" } else { "" }}"
        )
      }
      :folder => Console.print("  {path}/{entry.name}/")
    }
  }
}

fn record_survey(edit tape: Tape) {
  var volume = tapefs.format(edit tape, Clock.now())
  volume.make_folder("/lines")
  volume.write(edit tape, "/lines/north.xyz", "41.5 ".repeat(1_000_000))
  volume.write(edit tape, "/about.txt", "North Sound, multibeam survey")
  volume.pin("/about.txt")
  volume.close(edit tape, Clock.now())

  // Only these four bytes and a new index are appended.
  volume.write_at(edit tape, "/lines/north.xyz", 5, "39.0")
  volume.commit(edit tape, Clock.now())

  tape.interrupt_after(100, :torn(1000))
  volume.write(edit tape, "/lines/south.xyz", "17.2 ".repeat(1_000_000)) catch problem {
    Console.print("Writing south.xyz failed: {problem}.")
    return
  }
}

fn main() {
  var tape = Tape.new("HYD001", Geometry { block_size: 4096, index_blocks: 16, data_blocks: 4000 })
  record_survey(edit tape)

  tape.reload()
  if tapefs.mount(edit tape).recovery is some(recovery) {
    Console.print(
      "Recovery wound {tape.winding} blocks, and abandoned {recovery.abandoned_blocks}."
    )
  }

  // Years later, nothing is left but the tape.
  tape = Tape.from_image(tape.to_image())
  files = tapefs.browse(edit tape)
  print_folder(files, "")
  print_folder(files, "/lines")
  Console.print("about.txt says \"{files.read(edit tape, "/about.txt").utf8_lossy()}\".")
  Console.print(
    "Mounting, listing and reading that wound {tape.winding.with_noun("block", "blocks")}."
  )

  for generation in tapefs.history(edit tape) {
    earlier = tapefs.browse(edit tape, generation.number)
    if earlier.find("/lines/north.xyz") is none { continue }
    depths = earlier.read_at(edit tape, "/lines/north.xyz", 0, 14)
    Console.print("In index {generation.number}, north.xyz begins {depths.utf8_lossy()}.")
  }
}
