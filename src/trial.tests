test "a line that an earlier release saved keeps its stamp, its event and its source" (
  stamp: Stamp,
  event: Event,
) {
  typed = EntryV1 { stamp, event }
  for (saved, source) in [
    (copy typed, Source.by_hand),
    (EntryV1 { ..typed, is_imported: true }, Source.by_unnamed_import),
    (EntryV1 { ..typed, is_imported: true, import_id: "7" }, Source.by_import("7")),
    (EntryV1 { ..typed, is_by_undo: true }, Source.by_undo),
  ] {
    expect Entry.upgrade(saved) == Entry { stamp, event, source }
  }
}
