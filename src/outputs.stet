// Names the result files, for the code that writes them and the code that saves them.
import io

// They're saved in this order, so a folder that has the last one is complete.
pub table Output | file_name: Str {
  outer_obj      | "outer.obj"
  outer_csv      | "outer.csv"
  boundaries_obj | "boundaries.obj"
  boundaries_csv | "boundaries.csv"
  patches_csv    | "patches.csv"
  defects        | "defects.txt"
}

// Returns those that a run writes.
pub fn of_run(has_patches: Bool) -> List<Output> {
  Output.all.filter(output => has_patches or output != :patches_csv)
}

// `opened` has a file for each of `wanted`, in the same order.
pub data Files { wanted: [Output], opened: [io.File] }

pub fn Files.get(self, output: Output) -> read io.File {
  @opened[@wanted.find(output) else panic("a run writes only its own outputs")]
}
