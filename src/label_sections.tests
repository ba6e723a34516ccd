import ./fixtures { collection_of, rows_of }

test "a label is shown if it isn't listed whole and gave a species" {
  rows = """
    1,Amethyst on Gold & Quartz; AMETHYST ON GOLD & QUARTZ,
    2,Gold; Mud on Glance; with Pyrite,
    3,With pyrite,
    """
  collection = collection_of(rows, reads_labels: true)
  expect rows_of(read_in_parts(collection, 2))
    == ["with Pyrite 2 Pyrite", "Amethyst on Gold & Quartz 1 Quartz, Gold"]
  expect rows_of(read_in_parts(collection, 1)) == ["with Pyrite 2 Pyrite", "… and 1 more"]
}
