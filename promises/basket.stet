// The terms that only the claims on a basket's own calls use.

part of basket

spec fn are_losses(losses: Losses, base: Records, steps: [Step], ids: Set<ChangeId>) -> Bool {
  survival.chosen(steps, ids) == losses.chosen
    and survival.lost(base, steps, ids, steps.size) == losses.also_lost
}

// Each step has either been kept, as the same change to the same record, or been listed.
spec fn is_accounted_for(before: [Step], kept: [Step], losses: Losses) -> Bool {
  before.size == kept.size + losses.chosen.size + losses.also_lost.size and every step in before {
    kept.any(other => changes.is_same_change(other, step))
      or losses.chosen.any(change => change.id == step.change.id)
      or losses.also_lost.any(change => change.id == step.change.id)
  }
}

spec fn are_pending(steps: [Step], ids: [ChangeId]) -> Bool {
  every id in ids { changes.is_pending(steps, id) }
}
