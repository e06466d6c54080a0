// Collects triangles by group, and writes them as an OBJ file on all cores.
import cores
import io
import ./mesh { Material, Point, Triangle }
import ./numerals { Form }
import ./units { Scale }

// The materials on the two sides of a face. For an outer face, both are its owner's.
pub data Group { lower: Material, higher: Material }

fn Group.name(self) -> Text {
  if @lower == @higher { "material_{@lower}" } else { "between_{@lower}_{@higher}" }
}

pub data Marked { triangle: Triangle, group: Group }

// The groups are in the order that they were first seen, and have three corners for each triangle.
pub type Drawing { positions: Map<Group, Size> = Map(), groups: List<List<i32>> = [] }

pub fn Drawing.new() -> Drawing { Drawing {} }

// With many groups, each step misses the cache. So each has its own loop, whose misses overlap.
pub fn Drawing.add(edit self, triangles: [Marked]) {
  var runs = List<Span>()
  var start: Size = 0
  for end in 1..=triangles.size {
    group = triangles[start].group
    if end < triangles.size and triangles[end].group == group { continue }
    next_position = @positions.size
    runs.push(Span { group: @positions.get_or_insert(group, next_position), start, end })
    start = end
  }

  @groups.grow_to(@positions.size, [])
  for run in runs { @groups.prefetch(run.group) }
  for index, run in runs {
    if runs.get(index + 8) is some(later) {
      @groups[later.group].prefetch(@groups[later.group].size)
    }

    edit corners = @groups[run.group]
    for marked in triangles[run.start..run.end] {
      for corner in marked.triangle { corners.push(i32(corner)) }
    }
  }
}

// A range of items that belong to one group.
data Span { group: Size, start: Size, end: Size }

const usual_job_triangles = 1 << 14

pub fn Drawing.write(
  take self,
  points: [Point],
  scale: Scale,
  file: io.File,
  job_triangles: Size = usual_job_triangles,
) {
  names = @positions.keys()
  write_groups(take @groups, group => names[group].name(), points, scale, file, job_triangles)
}

// Each group has three corners for each of its triangles.
pub fn write_groups(
  take groups: List<List<i32>>,
  name_of: pure fn(Size) -> Text,
  points: [Point],
  scale: Scale,
  file: io.File,
  job_triangles: Size = usual_job_triangles,
) {
  jobs = jobs_for(groups, 3 * job_triangles)
  if jobs.is_empty() { return }

  // Only the points that are used are written, so they're numbered afresh, in order of first use.
  (_, numbered) = cores.fold_stream(
    Numbering { groups, numbers: List.filled(points.size, 0) },
    (edit numbering) => numbering.next(jobs),
    :in_order,
    0,
    fresh => vertex_lines(fresh, points, scale),
    (edit _, take text) => file.add(text),
  )

  _ = cores.fold(
    jobs,
    :in_order,
    0,
    spans => face_lines(spans, name_of, numbered.groups),
    (edit _, take text) => file.add(text),
  )
}

// Divides the corners into jobs of `size`, apart from the last.
fn jobs_for(groups: [List<i32>], size: Size) -> List<List<Span>> {
  var jobs = List<List<Span>>(), room = 0
  for group, corners in groups {
    var start: Size = 0
    while start < corners.size {
      if room == 0 {
        jobs.push([])
        room = size
      }

      end = min(start + room, corners.size)
      jobs[jobs.size - 1].push(Span { group, start, end })
      room -= end - start
      start = end
    }
  }

  jobs
}

// `numbers` has 0 for a point that isn't used yet.
data Numbering { groups: List<List<i32>>, numbers: List<i32>, count: Size = 0, jobs_done: Size = 0 }

// Replaces the next job's corners by their numbers, and returns the ones that it's first to use.
fn Numbering.next(edit self, jobs: [List<Span>]) -> List<i32>? {
  spans = try jobs.get(@jobs_done)
  @jobs_done += 1
  var fresh = List.filled(spans.sum(span => span.end - span.start), i32(0)), found: Size = 0
  for span in spans {
    edit corners = @groups[span.group][span.start..span.end]
    found += renumber(edit corners, edit @numbers, @count + found, edit fresh[found..])
  }

  @count += found
  fresh.truncate(found)
  fresh
}

const prefetch_distance = 32

// Whether a corner is new is hard to predict, so this doesn't branch on it.
fn renumber(edit corners: [i32], edit numbers: [i32], count: Size, edit fresh: [i32]) -> Size {
  var found: Size = 0
  for at in 0..corners.size {
    if corners.get(at + prefetch_distance) is some(later) { numbers.prefetch(later) }
    corner = corners[at]
    is_new = Int(numbers[corner] == 0)
    fresh[found] = corner
    found += is_new
    number = i32(numbers[corner] + is_new * (count + found))
    (numbers[corner], corners[at]) = (number, number)
  }

  found
}

fn vertex_lines(corners: [i32], points: [Point], scale: Scale) -> List<u8> {
  var text = List<u8>()
  text.reserve(64 * corners.size)
  numerals.add_vertex_lines(edit text, List.filled_by(corners.size, at => {
    if corners.get(at + prefetch_distance) is some(later) { points.prefetch(later) }
    scale.point(points[corners[at]])
  }))

  text
}

fn face_lines(spans: [Span], name_of: pure fn(Size) -> Text, groups: [List<i32>]) -> List<u8> {
  var text = List<u8>()
  text.reserve(10 * spans.sum(span => span.end - span.start))
  for span in spans {
    if span.start == 0 { text.extend("g {name_of(span.group)}\n") }
    form = Form { prefix: "f ", columns: 3, separator: ' ' }
    numerals.add_lines(edit text, form, groups[span.group][span.start..span.end])
  }

  text
}
