import ./declarations
import ./samples

test "a report, worked by hand" {
  declared = declarations.parse("note: text(40)\nid: u16")
  sample = samples.parse(declared.fields, "note,id\n,1\n,2\n,3\nhi,4\n")
  expect report(plans.make(sample, declared.fixed, 2)) == """
    Records: 4
    Patterns of filled fields: 3
    Boundary: 2 bytes

    Bytes                    Records  File
    Original order, whole        168   168
    Original order, trimmed      126   154
    Proposed order, trimmed       46    74

    Against whole records, the file saves 94 bytes (55.9%).
    Against the original order trimmed, it saves 80 bytes (51.9%).

    Offset  Field  Type      Filled  Default
         0  id     u16            3  1
         2  note   text(40)       1  (blank)

    """
}

test "a loss is reported as a loss, and no saving is rounded up" {
  expect change(0, 24) == "costs 24 bytes more"
  expect change(24, 24) == "saves nothing"
  expect change(10_000, 1) == "saves 9,999 bytes (99.9%)"
}
