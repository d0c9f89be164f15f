// What the marks say after each pass of a collection.

part of forget

// The nodes of these quantities are untraced, and the others are unreached.
spec fn marks_just(nodes: [Node], held: [Quantity]) -> Bool {
  every at, node in nodes {
    if node.is_used {
      node.mark == if is_held(held, at) { :untraced } else { :unreached }
    }
  }
}

// The same nodes are marked as held, whether or not they've been traced.
spec fn same_held(nodes: [Node], before: [Node]) -> Bool {
  nodes.size == before.size and every at in 0..nodes.size {
    (nodes[at].mark is :untraced | :held) == (before[at].mark is :untraced | :held)
  }
}

spec fn Mark.is_traced(self) -> Bool { self is :on_chain | :junction | :held }

// A node that has been traced is a held root, or else its parent is marked too.
spec fn is_traced_upward(nodes: [Node]) -> Bool {
  every node in nodes {
    if node.is_used and node.mark.is_traced() {
      if node.parent is some(parent) {
        parent < nodes.size and nodes[parent].mark != :unreached
      } else {
        node.mark == :held
      }
    }
  }
}

spec fn is_branch(nodes: [Node], child: Slot, slot: Int) -> Bool {
  is_used(nodes, child)
    and nodes[child].mark.is_traced()
    and nodes[child].parent is some(parent)
    and parent == slot
}

// A junction has two children that have been traced. A node on a chain has just one, so its rule is
// never combined into two others, which would lose the noise that they share.
spec fn has_branches(nodes: [Node]) -> Bool {
  every at, node in nodes {
    if node.is_used {
      (if node.mark is :on_chain | :junction { is_branch(nodes, node.first_branch, at) })
        and (if node.mark == :junction {
          is_branch(nodes, node.second_branch, at) and node.first_branch != node.second_branch
        })
        and if node.mark.is_traced()
            and node.parent is some(parent)
            and parent < nodes.size
            and nodes[parent].mark == :on_chain {
              nodes[parent].first_branch == at
            }
    }
  }
}

// Tracing from every held node has finished.
spec fn is_traced(nodes: [Node]) -> Bool {
  is_traced_upward(nodes) and every node in nodes {
    if node.is_used { node.mark != :untraced }
  }
}

spec fn has_surviving_parent(nodes: [Node], slot: Int) -> Bool {
  0 <= slot < nodes.size
    and if nodes[slot].parent is some(parent) {
      parent < nodes.size and nodes[parent].mark.survives()
    }
}

// No node that survives is linked to one that doesn't.
spec fn is_shortened(nodes: [Node]) -> Bool {
  every at, node in nodes {
    if node.is_used and node.mark.survives() { has_surviving_parent(nodes, at) }
  }
}

spec fn is_surviving_child(nodes: [Node], child: Slot, slot: Slot) -> Bool {
  is_used(nodes, child) and nodes[child].mark.survives() and nodes[child].parent == slot
}

// Whether two of a node's children survive.
spec fn forks(nodes: [Node], slot: Slot) -> Bool {
  any first: Slot {
    is_surviving_child(nodes, first, slot)
      and any second: Slot { second != first and is_surviving_child(nodes, second, slot) }
  }
}

spec fn junctions_fork(nodes: [Node]) -> Bool {
  every slot: Slot {
    if is_used(nodes, slot) and nodes[slot].mark == :junction { forks(nodes, slot) }
  }
}

// Each node in use is held, or else has a parent and two children.
spec fn is_swept(nodes: [Node]) -> Bool {
  junctions_fork(nodes) and every node in nodes {
    if node.is_used {
      node.mark == :held or (node.mark == :junction and node.parent is not none)
    }
  }
}
