// Proves that no reply depends on another editor's draft, apart from PURGE's. Nothing calls this,
// and main.stet imports it so that it's proved.
import ./commands
import ./protocol { Command, Query }
import ./queries
import ./replies { Refusal, Reply }
import ./state { Draft, State }

type Outcome = replied(Reply) | refused(Refusal)

// Opening, changing or discarding `owner`'s draft makes no difference to what anyone else is told.
// `fails nothing` makes sure that refusals are compared too.
pub fn draft_changes_no_answer(
  edit state: State,
  query: Query,
  editor: Str,
  now: Moment,
  owner: Str,
  other_draft: Draft?,
) -> ProofOnly<Bool> fails nothing {
  claim result

  if editor == owner { return proof_only(true) }
  before = ask(state, query, editor, now)
  set_draft(edit state, owner, other_draft)
  after = ask(state, query, editor, now)
  proof_only(identical(before, after))
}

// Nor does it change the reply to anyone else's command, or what they can then see. That isn't true
// of a purge, which has to keep the stories that a draft pins.
pub fn draft_changes_no_command(
  edit state: State,
  command: Command,
  editor: Str,
  now: Moment,
  owner: Str,
  other_draft: Draft?,
) -> ProofOnly<Bool> fails nothing {
  claim result

  if editor == owner { return proof_only(true) }
  var other = copy state

  // allow(lost-edit): this copy is only compared with the original.
  set_draft(edit other, owner, other_draft)

  // The arms are alike, but a proof for a few commands at a time is far quicker.
  match command {
    :file(_, _, _) => act_alike(edit state, edit other, command, editor, now)
    :amend(_, _, _) | :withdraw(_) => act_alike(edit state, edit other, command, editor, now)
    :open_draft => act_alike(edit state, edit other, command, editor, now)
    :edit_draft(_) => act_alike(edit state, edit other, command, editor, now)
    :merge(_) => act_alike(edit state, edit other, command, editor, now)
    :publish(_) | :discard_draft => act_alike(edit state, edit other, command, editor, now)
    :start_breaking(_) | :lift_breaking => act_alike(edit state, edit other, command, editor, now)
    :lift_and_pin(_, _) => act_alike(edit state, edit other, command, editor, now)
  }
}

// The command gets the same reply from both states, and leaves them the same but for others'
// drafts.
fn act_alike(
  edit state: State,
  edit other: State,
  command: Command,
  editor: Str,
  now: Moment,
) -> ProofOnly<Bool> {
  first = attempt(edit state, command, editor, now)
  second = attempt(edit other, command, editor, now)
  proof_only(
    identical(first, second)
      and identical(other, State { ..state, drafts: other.drafts })
      and identical(other.drafts.row(editor), state.drafts.row(editor))
  )
}

fn set_draft(edit state: State, owner: Str, draft: Draft?) {
  if draft is some(value) { state.drafts.put(owner, value) } else { state.drafts.remove(owner) }
}

fn ask(state: State, query: Query, editor: Str, now: Moment) -> Outcome {
  :replied(queries.run(state, query, editor, now) catch refusal { return :refused(refusal) })
}

fn attempt(edit state: State, command: Command, editor: Str, now: Moment) -> Outcome {
  :replied(commands.run(edit state, command, editor, now) catch refusal {
    return :refused(refusal)
  })
}
