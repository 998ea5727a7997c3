import codec
import ./outline { BlockSummary, Command }

test "a record has the bytes that earlier releases wrote, whatever its types are called now" {
  command = Command { prompt: "$ ", text: "x", is_from_external_editor: true }
  summary = BlockSummary { duration: 1s, used_full_screen: true, lost_lines: 2, digest: 3 }
  record = Record {
    pages: [KeptPage.of("a\n")],
    entries: [:begin(command), :lines(1), :skip, :end(summary)],
    is_last: true,
  }

  expect codec.hex(bytes.encode(record))
    == "842f3ee76ad57dabeda10306a887abfcfa011f55c8cc1e98e8bdfb02e00164c14ae2836387dd96d8f301422420"
      + "4178c1d8c701c0a93ac1241f840897c2aaf9acadd20102031a40420f"
}
