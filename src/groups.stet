// A union-find, and the groups of residues that are kept in one. A group's root is its first
// member, so each member's parent is itself or an earlier one.
import ./residues { Residues }

// `parents` has the members from `first` on, and none of their parents may be earlier than that.
pub inline fn root_in(edit parents: [u32], first: Int, member: Int) -> Int {
  var at = member, parent = Int(parents[member - first])
  while parent != at {
    grandparent = parents[parent - first]
    parents[at - first] = grandparent
    (at, parent) = (parent, grandparent)
  }

  at
}

// Joins two groups, given their roots, and returns the root of the whole.
pub inline fn join_roots(edit parents: [u32], first: Int, a: Int, b: Int) -> Int {
  parents[max(a, b) - first] = u32(min(a, b))
  min(a, b)
}

// Joins the groups of any two members. `parents` has to have all the members.
pub inline fn join_members(edit parents: [u32], a: Int, b: Int) {
  root = root_in(edit parents, 0, a)
  _ = join_roots(edit parents, 0, root, root_in(edit parents, 0, b))
}

// The members are the residues, by their indexes, then the rim, and then any dead patches. A
// group's net charge is kept at its root.
pub type Groups { parents: List<u32>, charges: List<i32>, pub readonly rim: Int, rim_root: Int }

// `parents` has one for each member, even the rim.
pub fn Groups.new(found: Residues, take parents: List<u32>) -> Groups {
  require parents.size == found.all.size + 1

  var charges = List.filled(parents.size, i32(0))
  for index, residue in found.all {
    root = parents[parents[index]]
    parents[index] = root
    charges[root] += residue.charge
  }

  Groups { parents, charges, rim: found.all.size, rim_root: found.all.size }
}

// Adds a member that's in a group of its own.
pub fn Groups.add(edit self, charge: i32) {
  @parents.push(u32(@parents.size))
  @charges.push(charge)
}

pub inline fn Groups.root(edit self, member: Int) -> Int { root_in(edit @parents, 0, member) }

pub inline fn Groups.are_joined(edit self, a: Int, b: Int) -> Bool { @root(a) == @root(b) }

pub inline fn Groups.is_settled(edit self, member: Int) -> Bool {
  root = @root(member)
  @charges[root] == 0 or root == @rim_root
}

pub fn Groups.join(edit self, a: Int, b: Int) {
  (root_a, root_b) = (@root(a), @root(b))
  if root_a == root_b { return }
  root = join_roots(edit @parents, 0, root_a, root_b)
  @charges[root] = @charges[root_a] + @charges[root_b]
  if @rim_root == root_a or @rim_root == root_b { @rim_root = root }
}
