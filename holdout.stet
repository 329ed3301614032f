// Splits a network's links into a part to train on and a part to test predictions against.
//
//     var rng = random.new(7)
//     mirrors = [Mirror("parent of", "child of"), Mirror.symmetric("friend of")]
//     split = holdout.hide_links(links, mirrors, links.size / 10, edit rng)
//     if split.shortfall > 0 { Log.line("{split.shortfall} links couldn't be hidden") }
//     if split.exposed.size > 0 { Log.line("training may give {split.exposed.size} links away") }
//     for name in split.unmatched_relations { Log.line("no link has the relation {name}") }
//     for name in split.unmatched_members { Log.line("no link has the member {name}") }
//
// Pass `whole_pairs: true` as well if one link between two members would give another away.

pub module

must not panic
must terminate

part hiding_links, hiding_members, hiding_per_owner, minimum, outcome
part proofs/hiding_links, proofs/hiding_per_owner, proofs/minimum, proofs/outcome

import random
import ./forest { has_no_cycle, is_only_exit, random_forest, spans }
import ./link as declared
import ./meanings { read_relations }
import ./network { Edge, Network, counted_in_group, is_counted_at, is_original_at, pair_of }
import ./terms {
  appears_in, are_copies, are_in_one_pair, connected_members_appear, copies_share_owners,
  crosses_alone, degree_of, degree_under_test, exposed_in, go_together, has_owner, is_cut_off,
  is_forest, is_forest_beside, is_forest_of_pairs, members_are_those_who_appear, members_in,
  new_ends, number_owned, outside_pair, owning_is_counted, owns, touches, unmatched_in,
}

pub type Link = declared.Link
pub type Mirror = declared.Mirror
pub const max_mirrors = declared.max_mirrors
