// Turns what the searches find into what a caller gets, with its depths and labels.

part of boxunion

fn number_layers(volumes: [Int]) -> List<Layer> {
  claim never panics

  List.filled_by(volumes.size, at => Layer { depth: at + 1, volume: volumes[at] })
}

fn label_shares(boxes: [LabeledBox], volumes: [Int]) -> List<Share> {
  proved require volumes.size == boxes.size

  claim never panics

  List.filled_by(boxes.size, at => Share { label: boxes[at].label, volume: volumes[at] })
}

// A box that overlaps a patch covers all of it.
fn name_boxes(patches: [Region], boxes: [LabeledBox], tree: BoxTree) -> List<Patch> {
  proved require tree.boxes == regions_of(boxes)
  proved require every patch in patches { patch.spans.size == tree.dimensions() }

  claim result.size == patches.size and every at, patch in result {
    patch.bounds == patches[at]
      and are_names_of(patch.boxes, boxes_meeting(patches[at].spans, boxes), boxes)
  }

  patches.map(bounds => Patch { bounds, boxes: names_in(bounds, boxes, tree) })
}

fn names_in(patch: Region, boxes: [LabeledBox], tree: BoxTree) -> List<NamedBox> {
  proved require tree.boxes == regions_of(boxes), patch.spans.size == tree.dimensions()

  claim are_names_of(result, boxes_meeting(patch.spans, boxes), boxes)

  var indexes = tree.overlapping(patch)
  indexes.sort()
  proof sorting_restores_the_order(indexes, patch.spans, boxes)
  indexes.map(index => NamedBox { index, label: boxes[index].label })
}
