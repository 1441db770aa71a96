// The tree of panes, and where each one is now. A pane is known here by its index in the list.
import ./geometry { Rect }
import ./pane { BadPane, Pane }

pub type Layout {
  pub readonly panes: List<Pane>,
  pub readonly parents: List<Size?>,
  indexes: Map<Text, Size>,
}
  claim @parents.size == @panes.size
  claim every index, parent in @parents {
    if parent is some(outer) { outer < index }
  }
  claim every pane in @panes { is_in_range(pane) }

pub spec fn is_in_range(pane: Pane) -> Bool {
  pane.x.min <= pane.x.offset <= pane.x.max and pane.y.min <= pane.y.offset <= pane.y.max
}

// The panes are listed from back to front, so each comes after its parent.
pub fn Layout.new(panes: [Pane]) -> Layout fails BadPane {
  claim if succeeds { result.panes == panes }

  var parents = List<Size?>(), indexes = Map<Text, Size>()
  for index, pane in panes {
    id = pane.id
    if pane.fault() is some(fault) { fail BadPane { id, fault } }
    if indexes.has(id) { fail BadPane { id, fault: :repeated_id } }
    if pane.parent is some(parent) {
      parents.push(indexes.get(parent) else fail BadPane { id, fault: :unknown_parent })
    } else {
      parents.push(none)
    }

    indexes[id] = index
  }

  Layout { panes, parents, indexes }
}

pub fn Layout.find(self, id: Str) -> Size? { @indexes.get(id) }

// Returns the part of each pane that the panes around it don't cut off.
pub fn Layout.visible_rects(self) -> List<Rect> {
  var visible = List<Rect>()
  for index, pane in @panes {
    visible.push(
      if @parents[index] is some(parent) { pane.rect.overlap(visible[parent]) } else { pane.rect }
    )
  }

  visible
}
