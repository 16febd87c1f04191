// The one type that every call in the package fails with.
import ./tape { Partition }

pub type Problem = interrupted | end_of_partition(Partition)

Problem is Shown {
  fn text(self) -> Text {
    match self {
      :interrupted => "the drive was interrupted as it wrote"
      :end_of_partition(partition) => "the drive reached the end of the {partition.name} partition"
    }
  }
}
