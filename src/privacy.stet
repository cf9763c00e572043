// Proves that an apprentice's queries tell them nothing of anyone else's work, apart from the
// kiln's usual loss, nothing of a firing but the reason for an accident to their own batch, and no
// name but their own and those of the masters who acted on their sets. Nothing calls this code. Add
// a function for each new query that reads work or names.
import server/backend { Now, User }
import ./account
import ./batches
import ./firings
import ./history
import ./kiln
import ./progress
import ./sets
import ./state
import ./state { State }

// Whether an apprentice has the same work in two workshops, whose kilns have the same usual loss.
// Everyone else's sets, batches and history may differ in any way, and so may any name that isn't
// on that work. So may the firings, and which of them the apprentice's batches are in, so long as
// each batch has the same reason for an accident, or none.
spec fn look_alike_to(user: User, a: State, b: State) -> Bool {
  user.role < 1
    and a.names.has(user.id)
    and has_same_name(user.id, a, b)
    and a.workshop_kiln_loss() == b.workshop_kiln_loss()
    and identical(a.saved_sets(user.id), b.saved_sets(user.id))
    and every (id, set) in a.saved_sets(user.id) {
      identical(a.saved_batches(id), b.saved_batches(id))
        and identical(a.saved_history(id), b.saved_history(id))
        and has_same_name(set.master_id, a, b)
        and authors_have_same_names(id, a, b)
        and has_same_accidents(id, a, b)
    }
}

spec fn has_same_name(id: Str, a: State, b: State) -> Bool { a.names.row(id) == b.names.row(id) }

// These are whoever sorted or changed one of the set's batches.
spec fn authors_have_same_names(set_id: Str, a: State, b: State) -> Bool {
  sorters_do = every (_, batch) in a.saved_batches(set_id) {
    if batch.stage is :sorted(sorting) { has_same_name(sorting.master_id, a, b) }
  }

  sorters_do and every (_, version) in a.saved_history(set_id) { has_same_name(version.by, a, b) }
}

spec fn has_same_accidents(set_id: Str, a: State, b: State) -> Bool {
  every (number, _) in a.saved_batches(set_id) {
    a.saved_reason((set_id, number)) == b.saved_reason((set_id, number))
  }
}

// A refusal could give something away too, so it's compared like any other reply.
type Outcome<T, E> = replied(T) | refused(E)

fn outcome<T, E>(ask: fn() -> T fails E) -> Outcome<T, E> {
  :replied(ask() catch refusal { return :refused(refusal) })
}

pub fn account_hides_others(user: User, a: State, b: State) -> ProofOnly<Bool> fails nothing {
  proved require look_alike_to(user, a, b)
  claim result

  proof_only(identical(account.me(user, a), account.me(user, b)))
}

pub fn list_hides_others(user: User, a: State, b: State, now: Now) -> ProofOnly<Bool>
    fails nothing {
  proved require look_alike_to(user, a, b)
  claim result

  // The list makes these same calls. Making them here too shows the prover that they return.
  own_a = outcome(() => progress.summaries(a, state.reader(user), user.id, sets.conditions(a, now)))
  own_b = outcome(() => progress.summaries(b, state.reader(user), user.id, sets.conditions(b, now)))
  prove identical(own_a, own_b)

  first = outcome(() => sets.list(user, a, now))
  prove own_a is :replied(own) and first is :replied(listed) and identical(own, listed)
  second = outcome(() => sets.list(user, b, now))
  prove own_b is :replied(own) and second is :replied(listed) and identical(own, listed)
  proof_only(identical(first, second))
}

pub fn apprentice_hides_others(
  user: User,
  a: State,
  b: State,
  now: Now,
  id: Text,
) -> ProofOnly<Bool> fails nothing {
  proved require look_alike_to(user, a, b)
  claim result

  first = outcome(() => sets.of_apprentice(user, a, now, id))
  second = outcome(() => sets.of_apprentice(user, b, now, id))
  proof_only(identical(first, second))
}

pub fn set_hides_others(user: User, a: State, b: State, now: Now, id: Text) -> ProofOnly<Bool>
    fails nothing {
  proved require look_alike_to(user, a, b)
  claim result

  proof own_set_is_alike(user, a, b, id)
  proof summaries_are_alike(user, a, b, now)
  proof batches_are_alike(user, a, b, id)
  first = outcome(() => sets.one(user, a, now, id))
  second = outcome(() => sets.one(user, b, now, id))
  proof_only(identical(first, second))
}

pub fn history_hides_others(user: User, a: State, b: State, id: Text) -> ProofOnly<Bool>
    fails nothing {
  proved require look_alike_to(user, a, b)
  claim result

  proof own_set_is_alike(user, a, b, id)
  first = outcome(() => history.of_set(user, a, id))
  second = outcome(() => history.of_set(user, b, id))
  proof_only(identical(first, second))
}

pub fn kiln_hides_others(user: User, a: State, b: State) -> ProofOnly<Bool> fails nothing {
  proved require look_alike_to(user, a, b)
  claim result

  first = outcome(() => kiln.overview(user, a))
  second = outcome(() => kiln.overview(user, b))
  proof_only(identical(first, second))
}

pub fn firing_hides_others(user: User, a: State, b: State, number: Int) -> ProofOnly<Bool>
    fails nothing {
  proved require look_alike_to(user, a, b)
  claim result

  first = outcome(() => firings.one(user, a, number))
  second = outcome(() => firings.one(user, b, number))
  proof_only(identical(first, second))
}

pub fn firings_hide_others(user: User, a: State, b: State) -> ProofOnly<Bool> fails nothing {
  proved require look_alike_to(user, a, b)
  claim result

  first = outcome(() => firings.list(user, a))
  second = outcome(() => firings.list(user, b))
  proof_only(identical(first, second))
}

// ## Lemmas

proof fn own_set_is_alike(user: User, a: State, b: State, id: Text) {
  require look_alike_to(user, a, b)

  spec is_own = a.saved_set(id)?.apprentice_id == user.id
  claim is_own == (b.saved_set(id)?.apprentice_id == user.id)
  claim if is_own {
    identical(a.saved_set(id), b.saved_set(id))
      and identical(a.saved_batches(id), b.saved_batches(id))
      and identical(a.saved_history(id), b.saved_history(id))
      and a.saved_set(id) is some(set)
      and has_same_name(set.master_id, a, b)
      and authors_have_same_names(id, a, b)
      and has_same_accidents(id, a, b)
  }
}

proof fn summaries_are_alike(user: User, a: State, b: State, now: Now) {
  require look_alike_to(user, a, b)

  spec caller = state.reader(user)
  claim if progress.summaries(a, caller, user.id, sets.conditions(a, now)) returns first
      and progress.summaries(b, caller, user.id, sets.conditions(b, now)) returns second {
    identical(first, second)
  }
}

proof fn batches_are_alike(user: User, a: State, b: State, id: Text) {
  require look_alike_to(user, a, b)

  spec caller = state.reader(user)
  claim if a.offers_in_set(caller, id) returns first
      and b.offers_in_set(caller, id) returns second {
    identical(first, second) and every offer in first {
      if batches.shown(a, caller, offer) returns here
          and batches.shown(b, caller, offer) returns there {
        identical(here, there)
      }
    }
  }

  own_set_is_alike(user, a, b, id)
}
