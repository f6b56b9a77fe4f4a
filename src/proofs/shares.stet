part of shares

// A share stays sound when it gets more batches, and a patch for them.
pub proof fn patch_added(before: Share, after: Share, patch: Patch) {
  spec added = after.batches[patch.start..]

  require before.is_sound(), before.batches.is_prefix_of(after.batches)
  require after.patches == before.patches + [patch]
  require patch.start == before.batches.size, patch.end == after.batches.size
  require patch.bounds.are_of(added), every batch in added { batch.is_sound() }
  require after.kept == before.kept + kept_count(added)

  claim after.is_sound() and after.turn(before.patches.size) == added
  claim every turn in 0..before.patches.size { after.turn(turn) == before.turn(turn) }

  prove after.batches == before.batches + added
  prove every earlier in before.patches {
    after.batches[earlier.start..earlier.end] == before.batches[earlier.start..earlier.end]
  }
}
