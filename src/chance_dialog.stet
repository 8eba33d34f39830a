// What the chance dialog shows: a wish, and what granting it would do.
import ./draft { Draft }
import ./filter { Filter, ListedEffects }
import ./form { Scope }
import ./wish { Proposal, Wish }

pub type ChanceDialog {
  pub readonly wish: Wish,
  pub readonly proposal: Frozen<Proposal>?,  // none until a chance is typed
  pub readonly listed_effects: Frozen<ListedEffects> = Frozen.of(ListedEffects {}),
}

pub fn ChanceDialog.new(
  take wish: Wish,
  draft: Draft,
  scope: Scope,
  filter: Filter,
) -> ChanceDialog {
  proposal = if wish.propose(draft, scope) is some(found) { Frozen.of(found) } else { none }
  var dialog = ChanceDialog { wish, proposal }
  dialog.narrow(filter)
  dialog
}

pub fn ChanceDialog.narrow(edit self, filter: Filter) {
  claim identical(self, ChanceDialog { ..old self, listed_effects: @listed_effects })

  if @proposal is some(proposal) {
    @listed_effects = Frozen.of(filter.narrow(proposal.side_effects))
  }
}
