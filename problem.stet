// The one type that every call in the package fails with.
import ./tape { BlockCount, BlockSize, Partition }

// A case that holds a Text has the path, as it was given.
pub type Problem =
  | bad_path(Text)
  | missing(Text)
  | exists(Text)
  | not_a_folder(Text)
  | not_a_file(Text)
  | not_empty(Text)
  | inside_itself(Text)
  | past_end(Text)
  | no_room(Partition)
  | not_blank
  | no_index
  | no_generation(Int)
  | unreadable_index(BlockCount)
  | wrong_block_size(written: BlockSize, cartridge: BlockSize)
  | damaged(BlockCount)
  | wrong_tape
  | stale
  | bad_image
  | interrupted
  | end_of_partition(Partition)

Problem is Shown {
  fn text(self) -> Text {
    match self {
      :bad_path(path) => "\"{path}\" isn't a path that a file or a new folder can have"
      :missing(path) => "{path} doesn't exist"
      :exists(path) => "{path} already exists"
      :not_a_folder(path) => "{path} names a file where a folder is needed"
      :not_a_file(path) => "{path} is a folder"
      :not_empty(path) => "the folder {path} isn't empty"
      :inside_itself(path) => "the folder {path} can't be moved into itself"
      :past_end(path) => "that place is past the end of {path}"
      :no_room(partition) => "the {partition.name} partition would have no room for a closing index"
      :not_blank => "only a blank tape, or one whose formatting was cut off, can be formatted"
      :no_index => "the tape has no complete index"
      :no_generation(number) => "the tape has no complete index numbered {number}"
      :unreadable_index(at) => "the index at block {at} isn't in a format that this version reads"
      :wrong_block_size(written, cartridge) =>
        "the tape was written with {written}-byte blocks, but this cartridge has {cartridge}"
      :damaged(at) => "block {at} of the data partition is damaged"
      :wrong_tape => "this isn't the tape that was mounted"
      :stale => "the tape has changed since this volume last wrote to it, so mount it again"
      :bad_image => "the bytes aren't the image of a tape"
      :interrupted => "the drive was interrupted as it wrote"
      :end_of_partition(partition) => "the drive reached the end of the {partition.name} partition"
    }
  }
}
