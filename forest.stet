// Picks the links that hold a network together.
import graph
import random
import ./network { Network }

// Returns a flag for each link, which is set for the originals in a random spanning forest. This is
// Kruskal's algorithm on a random order, and it ignores the direction of links.
pub fn random_forest(network: Network, edit rng: random.Rng) -> List<Bool> {
  var trees = graph.UnionFind.new(), is_in_forest = List.filled(network.edges.size, false)
  for at in network.shuffled_originals(edit rng) {
    edge = network.edges[at]
    if trees.union(edge.from, edge.to) { is_in_forest[at] = true }
  }

  is_in_forest
}
